// The limit on retellings, and the ways that someone can stand with a briefing.

pub const max_steps = 3

// How many tellings someone is from the manager, who is at step 0.
pub type Step = Int where 0 <= it <= max_steps

// Someone at step 3 is covered, but whoever they told would be too far away.
pub fn can_pass_on(step: Step?) -> Bool {
  claim result == (step is some(0 | 1 | 2))

  step is some(near) and near < max_steps
}

pub type Standing =
  | covered(Step)
  | waiting  // They'll be covered as soon as they confirm.
  | cut_off  // They've been told, but only by people who are too far away or uncovered.
  | untold

pub fn Standing.step(self) -> Step? {
  if self is :covered(step) { step } else { none }
}

pub fn Standing.is_covered(self) -> Bool { self is :covered(_) }

// How many of a group are in each standing.
pub data Tally { step_1: Int, step_2: Int, step_3: Int, waiting: Int, cut_off: Int, untold: Int }

pub fn Tally.new(standings: [Standing]) -> Tally {
  Tally {
    step_1: standings.count(it => it is :covered(1)),
    step_2: standings.count(it => it is :covered(2)),
    step_3: standings.count(it => it is :covered(3)),
    waiting: standings.count(it => it is :waiting),
    cut_off: standings.count(it => it is :cut_off),
    untold: standings.count(it => it is :untold),
  }
}

pub fn Tally.covered(self) -> Int { @step_1 + @step_2 + @step_3 }
pub fn Tally.uncovered(self) -> Int { @waiting + @cut_off + @untold }
pub fn Tally.total(self) -> Int { @covered() + @uncovered() }
