// How a standing, a tally, the chosen crews and a due date look, on every screen.
import locale
import ../../share/steps { Standing, Tally }
import ../../src/board { Summary }

pub fn label_of(standing: Standing) -> Text {
  match standing {
    :covered(0) => "Wrote it"
    :covered(step) => "Step {step}"
    :waiting => "Yet to confirm"
    :cut_off => "Chain broken"
    :untold => "Not told"
  }
}

// Each of these classes sets --tone, in style.css.
pub table tone_of(standing: Standing) -> Literal {
  :covered(0) => "tone-source"
  :covered(1) => "tone-step-1"
  :covered(2) => "tone-step-2"
  :covered(_) => "tone-step-3"
  :waiting    => "tone-waiting"
  :cut_off    => "tone-cut-off"
  :untold     => "tone-untold"
}

pub view StandingTag(standing: Standing) {
  <span class="tag {tone_of(standing)}">{label_of(standing)}</span>
}

pub const not_counted = "Not counted"

pub view NotCountedTag() { <span class="badge">{not_counted}</span> }

pub const no_need_to_hear = "You don't have to hear this one"

// The user is uncovered for an open briefing that doesn't count them, so nothing should urge them.
pub fn is_excused(summary: Summary) -> Bool {
  summary.is_for_other_crews and not summary.my_standing.is_covered()
}

// The people in a chain, beginning with the manager.
pub view Chain(names: [Text]) {
  if names.size > 1 {
    <ol class="chain" aria-label="Shortest chain">
      for i, name in names key i { <li>{name}</li> }
    </ol>
  }
}

fn shares_of(tally: Tally) -> List<(Standing, Int)> {
  shares: List<(Standing, Int)> = [
    (:covered(1), tally.step_1),
    (:covered(2), tally.step_2),
    (:covered(3), tally.step_3),
    (:waiting, tally.waiting),
    (:cut_off, tally.cut_off),
    (:untold, tally.untold),
  ]

  shares.filter(((_, count)) => count > 0)
}

pub view TallyBar(tally: Tally) {
  <div class="tally-bar" role="img" aria-label="{tally.covered()} of {tally.total()} covered">
    for (standing, count) in shares_of(tally) key label_of(standing) {
      <span class={tone_of(standing)} style.flex-grow="{count}"></span>
    }
  </div>
}

fn phrase_for(standing: Standing) -> Text {
  match standing {
    :covered(step) => "at step {step}"
    :waiting => "yet to confirm"
    :cut_off => "with a broken chain"
    :untold => "not told"
  }
}

pub view TallyKey(tally: Tally) {
  <ul class="tally-key">
    for (standing, count) in shares_of(tally) key label_of(standing) {
      <li class={tone_of(standing)}><b>"{count}"</b> " {phrase_for(standing)}"</li>
    }
  </ul>
}

pub view ForWhom(summary: Summary) {
  <p class="for-whom">"For {summary.crews?.join(", ") else "the whole firm"}"</p>
}

// A briefing is only overdue while someone is still uncovered.
pub view DueBadge(summary: Summary) {
  var today = locale.local_date(Clock.now())

  // A phone may be left on this screen overnight.
  task midnight {
    loop {
      await sleep(1m)
      @today = locale.local_date(Clock.now())
    }
  }

  if summary.is_closed {
    <span class="badge">"Closed"</span>
  } else if summary.tally.uncovered() == 0 and summary.tally.total() > 0 {
    <span class="badge success">"Everyone covered"</span>
  } else if summary.due is some(day) {
    if @today is some(today) and day < today and summary.tally.uncovered() > 0 {
      <span class="badge danger">"Overdue since {locale.date(day, :month_and_day)}"</span>
    } else if @today == day {
      <span class="badge warning">"Due today"</span>
    } else {
      <span class="badge">"Due {locale.date(day, :month_and_day)}"</span>
    }
  }
}
