// The coworkers who could tell someone. Other crews are on other sites, so they're only listed when
// nobody on the person's own crew can.
import ../../src/coverage { Colleague, Tellers }
import ./standing { tone_of }

const most_elsewhere = 8

pub view TellerList(tellers: Tellers) {
  live elsewhere = tellers.elsewhere

  <div class="tellers">
    if not tellers.on_crew.is_empty() {
      <p class="muted">"These people on the crew can pass it on:"</p>
      for teller in tellers.on_crew { <TellerTag teller={teller} shows_crew={false}/> }
    } else if @elsewhere.is_empty() {
      <p class="muted">"Nobody is near enough to the manager to pass it on."</p>
    } else {
      <p class="muted">"Nobody on the crew can pass it on, but these people can:"</p>
      for teller in @elsewhere[..min(@elsewhere.size, most_elsewhere)] {
        <TellerTag teller={teller} shows_crew={teller.crew_id is not none}/>
      }
      if @elsewhere.size > most_elsewhere {
        <span class="muted">"and {@elsewhere.size - most_elsewhere} more"</span>
      }
    }
  </div>
}

view TellerTag(teller: Colleague, shows_crew: Bool) {
  <span class="tag {tone_of(teller.standing)}">
    {teller.name}
    <small>
      if teller.standing is :covered(step) and step > 0 { " step {step}" } else { " manager" }
      if shows_crew { ", {teller.crew}" }
    </small>
  </span>
}
