// The coworkers who could tell someone. Other crews are on other sites, so they're only listed when
// nobody on the person's own crew can.
import ../../src/coverage { Tellers }
import ./standing { label_of, tone_of }

const most_shown = 8

pub view TellerList(tellers: Tellers) {
  live is_on_crew = not tellers.on_crew.is_empty()
  live listed = if @is_on_crew { tellers.on_crew } else { tellers.elsewhere }

  <div class="tellers">
    <span class="muted">
      if @is_on_crew {
        "Could hear it on the crew from"
      } else if @listed.is_empty() {
        "Nobody is near enough to the manager to pass it on."
      } else {
        "Nobody on the crew can pass it on. Ask"
      }
    </span>
    for teller in @listed[..min(@listed.size, most_shown)] {
      <span class="tag {tone_of(teller.standing)}">
        {teller.name}
        <small>
          if teller.standing is :covered(0) {
            " manager"
          } else {
            " {label_of(teller.standing).lower_ascii()}"
          }
        </small>
      </span>
    }
    if @listed.size > most_shown {
      <span class="muted">"and {@listed.size - most_shown} more"</span>
    }
  </div>
}
