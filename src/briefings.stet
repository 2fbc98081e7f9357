// What a manager does to a briefing: writing it, correcting it, and closing it.
import calls { Edit }
import time
import server/backend { Now, Staff, Tx }
import ./access
import ./coverage
import ./state { Briefing, Posting, State }

pub type Wording = state.Wording
pub type Scope = state.Scope

// What the manager's form has.
pub data Details { wording: Wording, due: time.Date?, scope: Scope = :whole_firm }

fn Details.new(briefing: Briefing) -> Details {
  Details { wording: briefing.wording, due: briefing.due, scope: briefing.scope }
}

fn saved(db: State, id: Str) -> Briefing {
  db.briefings.get(id) else fail calls.not_found("There's no such briefing.")
}

// What a new briefing starts with, if it's a copy of another.
export query starting_point(_: Staff, db: State, copied_id: Text?) -> Details? {
  original = saved(db, try copied_id)
  scope: Scope = match original.scope {
    :whole_firm => :whole_firm
    :crews(chosen) => :crews(Set.of(db.crews.all().keys().filter(id => chosen.has(id))))
  }

  Details { wording: original.wording, due: none, scope }
}

// If it's a corrected copy, `original_id` is the briefing that it takes the place of.
export mutation write(
  _: Staff,
  edit db: State,
  edit tx: Tx,
  original_id: Text?,
  details: Details,
) -> Text {
  // The old words and their correction are never both left open.
  claim if succeeds and original_id is some(id) { not db.is_open(id) }
  claim if succeeds { db.briefings.row(result)?.wording == details.wording }
  claim if succeeds { db.briefings.row(result)?.scope == details.scope }
  claim if fails { identical(db, old db) }

  // It closes nothing else, leaves a closed original as it is, and tells nobody.
  claim every id: Text {
    (original_id == id and (old db).is_open(id)) or db.closings.row(id) == (old db).closings.row(id)
  }

  claim identical(db.tellings, (old db).tellings)

  Details { wording, due, scope } = details
  check_crews(db, scope, was: none)
  check_not_past(due, tx.now)
  if original_id is some(corrected_id) {
    _ = saved(db, corrected_id)
    if db.is_open(corrected_id) { mark_closed(edit db, corrected_id) }
  }

  id = tx.new_id()
  db.briefings.insert(id, Briefing {
    author_id: tx.user_id,
    written_at: tx.now,
    wording,
    due,
    scope,
  })

  id
}

pub data Editable { details: Details, are_words_fixed: Bool }

export query to_edit(_: Staff, db: State, id: Text) -> Editable {
  Editable { details: Details(saved(db, id)), are_words_fixed: db.has_any_tellings(id) }
}

export mutation update(
  _: Staff,
  edit db: State,
  now: Now,
  id: Text,
  change: Edit<Details>,
) -> Details {
  claim if succeeds { db.briefings.row(id)?.scope == result.scope }
  claim if fails { identical(db, old db) }

  // Once it has been told, no edit excuses anyone from hearing it.
  claim if (old db).has_any_tellings(id) {
    every person_id: Text {
      if (old db).has_to_hear(id, person_id) { db.has_to_hear(id, person_id) }
    }
  }

  claim db.has_same_steps(old db)

  briefing = saved(db, id)
  Details { wording, due, scope } = change.over(Details(briefing))
  if wording != briefing.wording and db.has_any_tellings(id) {
    fail calls.invalid("Someone has been told these words, so they can't change. Write a copy.")
  }

  if scope != briefing.scope { access.check_open(db, id) }
  check_crews(db, scope, was: briefing.scope)
  if db.has_any_tellings(id) and not scope.keeps_all_of(briefing.scope) {
    fail calls.invalid("People have been told this, so no crew can be taken off it.")
  }

  if due != briefing.due { check_not_past(due, now) }
  db.briefings.put(id, Briefing { ..briefing, wording, due, scope })
  proof state.steps_follow_tellings(old db, db)
  Details { wording, due, scope }
}

// A crew that has been removed may stay on a briefing, but can't be added to one.
fn check_crews(db: State, scope: Scope, was: Scope?) {
  :crews(chosen) = scope else return
  if chosen.is_empty() { fail calls.invalid("Choose at least one crew.") }
  if not chosen.all(id => db.crews.has(id) or (was is some(:crews(kept)) and kept.has(id))) {
    fail calls.invalid("A crew that has been removed can't be chosen.")
  }
}

// `uncovered` is how many the manager was told are. It's fine if there are fewer by now.
export mutation close(_: Staff, edit db: State, id: Text, uncovered: Int) {
  claim if (old db).is_open(id) {
    succeeds
      == ((old db).headcount((person_id, _) => {
        (old db).has_to_hear(id, person_id) and not (old db).has_chain(id, person_id, 3)
      }) <= uncovered)
  }

  claim if succeeds { not db.is_open(id) }

  _ = saved(db, id)
  if not db.is_open(id) { return }
  (audience, steps) = (coverage.audience_of(db, id), db.steps_of(id))
  people = db.people.all().to_list()
  if people.count(((person_id, _)) => audience.has(person_id) and not steps.has(person_id))
      > uncovered {
    fail calls.invalid("More people are uncovered now, so it hasn't been closed.")
  }

  mark_closed(edit db, id)
}

fn mark_closed(edit db: State, id: Str) {
  audience = coverage.audience_of(db, id)
  db.closings.insert(id, state.Closing { audience, postings: postings_of(db, audience) })
}

fn postings_of(db: State, audience: Set<Text>) -> Map<Text, Posting> {
  claim every id: Text { result.has(id) == audience.has(id) }
  claim every id, posting in result { posting.crew_id == db.people.row(id)?.crew_id }

  var postings = Map<Text, Posting>()
  for person_id in audience {
    postings[person_id] = Posting { crew_id: db.people.get(person_id)?.crew_id }
  }

  postings
}

export mutation reopen(_: Staff, edit db: State, id: Text) {
  _ = saved(db, id)
  db.closings.remove(id)
}

// The server doesn't know the manager's time zone, so it refuses a day once that's over everywhere.
fn check_not_past(due: time.Date?, now: Moment) {
  if due is some(day) and day < time.date(now - 12h) {
    fail calls.invalid("That date has already passed.", field: "due")
  }
}
