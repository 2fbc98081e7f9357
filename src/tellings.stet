// Recording who listened, confirming it, and canceling a mistake. The rules would all hold if every
// call were refused, so each mutation claims when it's accepted.
import calls { Seen }
import server/backend { Tx, User }
import ./access
import ./chains { Cancellation, Telling }
import ./state { State }

const corrected = "The words have just been corrected. Read them out again."

// The teller passes the words that they read out, in case the manager has corrected them since. If
// a correction reached them partway through, they pass its words too, in `also_said`.
export mutation record(
  user: User,
  edit db: State,
  edit tx: Tx,
  briefing_id: Text,
  said: Seen<state.Wording>,
  listeners: Set<Text>,
  also_said: List<state.Wording> = [],
) {
  claim succeeds
    == ((old db).is_open(briefing_id)
      and (old db).has_chain(briefing_id, user.id, 2)
      and (old db).briefings.row(briefing_id)?.wording == said.value
      and (every words in also_said { (old db).briefings.row(briefing_id)?.wording == words })
      and not listeners.is_empty()
      and every id in listeners { id != user.id and (old db).may_hear(briefing_id, id) })

  // It saves a telling for everyone who was ticked, and for nobody else.
  claim if succeeds {
    every id in listeners { db.has_telling(briefing_id, tx.user_id, id) }
  }

  claim only_adds(old db, db, briefing_id, tx.user_id, listeners)

  briefing = access.briefing_to_tell(db, user, briefing_id)
  said.check_unchanged(briefing.wording, corrected)
  for words in also_said { Seen.of(words).check_unchanged(briefing.wording, corrected) }
  if listeners.is_empty() { fail calls.invalid("Tick everyone who listened.") }

  for listener_id in listeners { check_can_listen(db, briefing, user.id, listener_id) }
  add_tellings(edit db, edit tx, briefing_id, listeners)
}

fn check_can_listen(db: State, briefing: state.Briefing, teller_id: Str, listener_id: Str) {
  listener = db.people.get(listener_id) else fail calls.not_found("There's no such person.")
  if listener_id == teller_id { fail calls.invalid("You can't brief yourself.") }
  if listener_id == briefing.author_id {
    fail calls.invalid("{listener.name} wrote this briefing.")
  }

  if listener.has_left { fail calls.invalid("{listener.name} has left the firm.") }
}

// It skips anyone whom this teller has already recorded, as from another phone.
fn add_tellings(edit db: State, edit tx: Tx, briefing_id: Str, listeners: Set<Text>) {
  claim only_adds(old db, db, briefing_id, tx.user_id, listeners)
  claim every id in listeners { db.has_telling(briefing_id, tx.user_id, id) }

  teller_id = copy tx.user_id
  for listener_id in listeners {
    invariant every id in listeners { _rest.has(id) or db.has_telling(briefing_id, teller_id, id) }

    if db.has_telling_between(briefing_id, teller_id, listener_id) { continue }
    telling = Telling { briefing_id, teller_id, listener_id, recorded_at: tx.now }
    db.tellings.insert(tx.new_id(), telling)
  }
}

// Any telling that's changed is a new one, from this teller to one of these listeners.
spec fn only_adds(
  before: State,
  after: State,
  briefing_id: Str,
  teller_id: Str,
  listeners: Set<Text>,
) -> Bool {
  every id: Text {
    identical(before.tellings.row(id), after.tellings.row(id))
      or (before.tellings.row(id) is none
        and after.tellings.row(id) is some(added)
        and added.briefing_id == briefing_id
        and added.teller_id == teller_id
        and listeners.has(added.listener_id)
        and added.is_waiting()
        and added.confirmed_as is none)
  }
}

spec fn changes_only(before: State, after: State, id: Text) -> Bool {
  every other_id: Text {
    other_id == id or identical(before.tellings.row(other_id), after.tellings.row(other_id))
  }
}

export mutation confirm(user: User, edit db: State, edit tx: Tx, id: Text) {
  claim succeeds
    == ((old db).tellings.row(id) is some(was)
      and was.listener_id == user.id
      and was.canceled is none
      and (was.confirmed_at is not none or (old db).is_open(was.briefing_id)))

  claim if succeeds {
    db.tellings.row(id) is some(now) and now.confirmed_at is not none and now.canceled is none
  }

  claim changes_only(old db, db, id)

  telling = access.telling(db, user, id, :confirm_or_deny)
  if telling.canceled is some(cancellation) {
    fail calls.invalid("{db.name_of(cancellation.by_id)} has canceled that telling.")
  }

  if telling.confirmed_at is none {
    access.check_open(db, telling.briefing_id)
    confirmed_as = db.name_of(telling.listener_id)
    db.tellings.put(id, Telling { ..telling, confirmed_at: tx.now, confirmed_as })
  }
}

// The listener says that it didn't happen. Nobody can be relying on a telling that's still waiting.
export mutation deny(user: User, edit db: State, edit tx: Tx, id: Text) {
  claim succeeds
    == ((old db).tellings.row(id) is some(was)
      and was.listener_id == user.id
      and (was.confirmed_at is none or was.canceled is not none)
      and (old db).is_open(was.briefing_id))

  claim if succeeds { db.tellings.row(id)?.canceled is not none }
  claim changes_only(old db, db, id)

  // It gives no warning, so it mustn't uncover anyone.
  claim if succeeds and db.tellings.row(id) is some(denied) {
    every person_id: Text {
      db.has_chain(denied.briefing_id, person_id, 3)
        == (old db).has_chain(denied.briefing_id, person_id, 3)
    }
  }

  telling = access.telling(db, user, id, :confirm_or_deny)
  access.check_open(db, telling.briefing_id)
  if telling.counts() {
    fail calls.invalid("You've already confirmed it. You can cancel it in the briefing's record.")
  }

  mark_canceled(edit db, tx, id, telling)
  proof state.canceling_drops_its_chains(old db, db, id, telling.briefing_id, 3)
}

// The id tells namesakes apart.
pub data Named { key id: Text, name: Text }

// What canceling a telling would do. `uncovered` has those who'd lose their cover.
pub data Impact { id: Text, teller: Text, listener: Text, uncovered: List<Named> }

// It names just those who work here, counted or not, and have no short chain without the telling.
spec fn Impact.is_right(self, db: State, briefing_id: Str) -> Bool {
  every person in @uncovered { db.people.row(person.id)?.name == person.name }
    and every person_id: Text {
      @names(person_id)
        == (db.people.row(person_id)?.has_left == false
          and db.relies_on(briefing_id, person_id, @id))
    }
}

spec fn Impact.names(self, person_id: Str) -> Bool {
  any person in @uncovered { person.id == person_id }
}

export query impact(user: User, db: State, id: Text) -> Impact {
  claim succeeds
    == (db.tellings.row(id) is some(saved)
      and (saved.teller_id == user.id or saved.listener_id == user.id or access.is_manager(user)))

  claim if succeeds {
    result.id == id
      and db.tellings.row(id) is some(telling)
      and result.is_right(db, telling.briefing_id)
  }

  impact_of(db, id, access.telling(db, user, id, :cancel))
}

fn impact_of(db: State, id: Str, telling: Telling) -> Impact {
  claim result.id == id and result.is_right(db, telling.briefing_id)

  relying = db.relying_on(telling.briefing_id, id)
  present = relying.filter(it => db.people.get(it)?.has_left == false)
  uncovered = present.map(it => Named { id: it, name: db.name_of(it) })
  Impact {
    id,
    teller: db.name_of(telling.teller_id),
    listener: db.name_of(telling.listener_id),
    uncovered: uncovered.sorted_by(it => (it.name[..], it.id[..])),
  }
}

// It's refused if the briefing is closed, or it would now uncover anyone but those who were shown.
export mutation cancel(user: User, edit db: State, edit tx: Tx, seen: Seen<Impact>) {
  claim if impact(user, old db, seen.value.id) returns current and current == seen.value {
    succeeds
      == ((old db).tellings.row(current.id) is some(was) and (old db).is_open(was.briefing_id))
  }

  claim if succeeds { db.tellings.row(seen.value.id)?.canceled is not none }
  claim changes_only(old db, db, seen.value.id)

  // Of the people who work here, it uncovers just those whom the warning named.
  claim if succeeds and (old db).tellings.row(seen.value.id) is some(was) and was.canceled is none {
    every person_id: Text {
      if db.people.row(person_id)?.has_left == false {
        db.has_chain(was.briefing_id, person_id, 3)
          == ((old db).has_chain(was.briefing_id, person_id, 3) and not seen.value.names(person_id))
      }
    }
  }

  id = seen.value.id
  telling = access.telling(db, user, id, :cancel)
  access.check_open(db, telling.briefing_id)
  if telling.canceled is none { seen.check_unchanged(impact_of(db, id, telling)) }
  mark_canceled(edit db, tx, id, telling)
  proof state.canceling_drops_its_chains(old db, db, id, telling.briefing_id, 3)
}

// If two people cancel it at once, the first stays on the record.
fn mark_canceled(edit db: State, tx: Tx, id: Str, telling: Telling) {
  if telling.canceled is not none { return }
  canceled = Cancellation { by_id: tx.user_id, at: tx.now }
  db.tellings.put(id, Telling { ..telling, canceled })
}

// ## The record

pub type Status = waiting | confirmed | canceled

pub data Entry {
  key id: Text,
  teller_id: Text,
  teller: Text,
  listener_id: Text,
  listener: Text,
  former_name: Text?,
  status: Status,
  recorded_at: Moment,
  confirmed_at: Moment?,
  canceled_at: Moment?,
  canceled_by: Text?,
  may_cancel: Bool,
}

// Every telling of a briefing, oldest first.
pub fn history(db: State, user: User, briefing_id: Str) -> List<Entry> {
  is_open = db.is_open(briefing_id)
  access.tellings(db, user, briefing_id).map((id, telling) => Entry {
    id,
    teller_id: telling.teller_id,
    teller: db.name_of(telling.teller_id),
    listener_id: telling.listener_id,
    listener: db.name_of(telling.listener_id),
    former_name: db.former_name(telling),
    status: if telling.counts() {
      :confirmed
    } else if telling.is_waiting() {
      :waiting
    } else {
      :canceled
    },
    recorded_at: telling.recorded_at,
    confirmed_at: telling.confirmed_at,
    canceled_at: telling.canceled?.at,
    canceled_by: telling.canceled.map(it => db.name_of(it.by_id)),
    may_cancel: is_open
      and telling.canceled is none
      and access.telling_refusal(user, telling, :cancel) is none,
  })
}
