// How far each person is from the manager. Steps are never saved, but worked out afresh from one
// briefing's tellings, so they can't fall behind a confirmation or a cancellation.
import ../share/steps { Step, max_steps }

// Who took a telling back, and when.
pub data Cancellation { by_id: Text, at: Moment }

// One person's word that they told another a briefing.
pub data Telling {
  briefing_id: Text,
  teller_id: Text,
  listener_id: Text,
  recorded_at: Moment,
  confirmed_at: Moment? = none,
  confirmed_as: Text? = none,  // The listener's name then. The first release didn't save it.
  canceled: Cancellation? = none,
} where teller_id != listener_id

pub fn Telling.counts(self) -> Bool { @confirmed_at is not none and @canceled is none }
pub fn Telling.is_waiting(self) -> Bool { @confirmed_at is none and @canceled is none }

// This fails if the `where` above is dropped.
pub proof fn nobody_tells_themselves(telling: Telling) {
  claim telling.teller_id != telling.listener_id
}

// One briefing's tellings, by id.
pub type Tellings = Map<Text, Telling>

// The brief's rule, which the code below is proved against: `person` is joined to the manager by at
// most `length` tellings, each of them confirmed and not canceled.
pub spec fn has_chain(tellings: Tellings, manager: Str, person: Str, length: Int) -> Bool {
  decreases max(length, 0)

  person == manager
    or (length > 0 and any _, telling in tellings {
      telling.listener_id == person
        and telling.confirmed_at is not none
        and telling.canceled is none
        and has_chain(tellings, manager, telling.teller_id, length - 1)
    })
}

// Returns the step of everyone who is covered.
pub fn steps_from(tellings: Tellings, manager: Str) -> Map<Text, Step> {
  claim every person: Text {
    result.has(person) == has_chain(tellings, manager, person, 3)
  }

  // A step is the length of the shortest chain.
  claim every person, step in result {
    has_chain(tellings, manager, person, step)
      and (step == 0 or not has_chain(tellings, manager, person, step - 1))
  }

  // Nobody is shown as briefed on another's say-so, or by someone who wasn't briefed themselves.
  claim every person, _ in result {
    person == manager or any _, telling in tellings {
      telling.listener_id == person
        and telling.confirmed_at is not none
        and telling.canceled is none
        and result.has(telling.teller_id)
    }
  }

  var found = Map<Text, Step>()
  found[manager] = 0
  for step in 1..=max_steps {
    invariant is_right_up_to(tellings, manager, found, step - 1)

    found = one_step_further(tellings, found, step)
  }

  found
}

// `found` has just the people whose shortest chain is of `length` or fewer, each with its length.
spec fn is_right_up_to(
  tellings: Tellings,
  manager: Str,
  found: Map<Text, Step>,
  length: Int,
) -> Bool {
  every person: Text {
    found.has(person) == has_chain(tellings, manager, person, length)
      and if found.get(person) is some(step) {
        has_chain(tellings, manager, person, step)
          and (step == 0 or not has_chain(tellings, manager, person, step - 1))
      }
  }
}

// Adds the people at `step` to those who are nearer.
fn one_step_further(tellings: Tellings, nearer: Map<Text, Step>, step: Step) -> Map<Text, Step> {
  claim every person: Text {
    result.get(person)
      == if nearer.has(person) {
        nearer.get(person)
      } else if any _, telling in tellings { reaches(telling, nearer, person) } {
        some(step)
      } else {
        none
      }
  }

  var found = copy nearer
  for _, telling in tellings {
    listener = telling.listener_id
    if reaches(telling, nearer, listener) and not nearer.has(listener) { found[listener] = step }
  }

  found
}

fn reaches(telling: Telling, nearer: Map<Text, Step>, person: Str) -> Bool {
  telling.listener_id == person and telling.counts() and nearer.has(telling.teller_id)
}

// Returns who is covered now, and wouldn't be if this telling were canceled.
pub fn relying_on(tellings: Tellings, manager: Str, id: Str) -> List<Text> {
  claim every person: Text {
    result.has(person)
      == (has_chain(tellings, manager, person, 3)
        and not has_chain(without(tellings, id), manager, person, 3))
  }

  still_covered = steps_from(without(tellings, id), manager)
  steps_from(tellings, manager).keys().filter(person => not still_covered.has(person))
}

pub fn without(tellings: Tellings, id: Str) -> Tellings {
  var rest = copy tellings
  _ = rest.swap_remove(id)
  rest
}
