// How many of a group are covered: as a figure, as a bar, and as the bar's key.
import ../../share/steps { Standing, Tally }
import ./standing { label_of, tone_of }

pub view TallyFigure(tally: Tally) {
  <p class="figure"><b>"{tally.covered()}"</b> " of {tally.total()} covered"</p>
}

fn shares_of(tally: Tally) -> List<(Standing, Int)> {
  shares: List<(Standing, Int)> = [
    (:covered(1), tally.step_1),
    (:covered(2), tally.step_2),
    (:covered(3), tally.step_3),
    (:waiting, tally.waiting),
    (:cut_off, tally.cut_off),
    (:untold, tally.untold),
  ]

  shares.filter(((_, count)) => count > 0)
}

pub view TallyBar(tally: Tally) {
  <div class="tally-bar" role="img" aria-label="{tally.covered()} of {tally.total()} covered">
    for (standing, count) in shares_of(tally) key label_of(standing) {
      <span class={tone_of(standing)} style.flex-grow="{count}"></span>
    }
  </div>
}

fn phrase_for(standing: Standing) -> Text {
  match standing {
    :covered(step) => "at step {step}"
    :waiting => "yet to confirm"
    :cut_off => "with a broken chain"
    :untold => "not told"
  }
}

pub view TallyKey(tally: Tally) {
  <ul class="tally-key">
    for (standing, count) in shares_of(tally) key label_of(standing) {
      <li class={tone_of(standing)}><b>"{count}"</b> " {phrase_for(standing)}"</li>
    }
  </ul>
}
