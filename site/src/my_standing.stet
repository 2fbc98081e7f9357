// Tells the user where they stand with a briefing, and what they can do next.
import icons { Icon }
import ../../share/steps { Standing, can_pass_on }
import ../../src/reading { Reading }
import ./ask_form { AskButton }
import ./chain { Chain }
import ./for_whom { is_excused, no_need_to_hear }
import ./standing { tone_of }
import ./teller_list { TellerList }

pub view MyStanding(shown: Reading, may_ask: Bool) {
  live mine = shown.summary.my_standing
  live excused = is_excused(shown.summary)

  <div class="card my-standing {tone_of(if @excused { :untold } else { @mine })}">
    <div>
      if @excused {
        <h2>{no_need_to_hear}</h2>
        <p class="muted">"It's for other crews, so you aren't counted."</p>
      } else {
        <h2>{heading(@mine)}</h2>
        <p class="muted">{advice(@mine)}</p>
        <Chain names={shown.my_chain}/>
        if not @mine.is_covered() { <TellerList tellers={shown.my_tellers}/> }
      }
      if may_ask { <div><AskButton briefing_id={shown.summary.id}/></div> }
    </div>
    if can_pass_on(@mine.step()) {
      <a class="button primary" href="/briefings/{shown.summary.id}/tell">
        <Icon name={icons.megaphone}/>
        "Give this briefing"
      </a>
    }
  </div>
}

fn heading(mine: Standing) -> Text {
  match mine {
    :covered(0) => "You wrote this"
    :covered(step) => "You're covered, at step {step}"
    :waiting => "You haven't confirmed it"
    :cut_off => "Your chain is broken"
    :untold => "You haven't been told yet"
  }
}

table advice(mine: Standing) -> Str {
  :covered(0) => "Everyone who hears it from you is at step 1."
  :covered(1) => "Anyone you tell is at step 2, and can pass it on once more."
  :covered(2) => "Anyone you tell is at step 3, where the chain ends."
  :covered(_) => "The chain ends with you. To pass it on, first hear it from someone nearer."
  :waiting    => "A telling counts only once you confirm it."
  :cut_off    => "Nobody who told you is within two steps of the manager now. Hear it again."
  :untold     => "Reading it doesn't count. Someone has to tell you aloud."
}
