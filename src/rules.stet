// The rules run after every change, whatever made it. If one is broken, nothing is saved. Each is
// also proved for every mutation, and state.tests breaks each on purpose.
part of state

type Tx = saved_state.Tx

pub State is saved_state.Stored {
  keeps_members = true
  keeps_jobs = true
  staff_role = Role.manager.rank()  // So an export that takes `Staff` is for safety managers.

  fn rules(before: State, after: State, edit tx: Tx) {
    // A new table won't compile until it's listed here, and it needs rules of its own.
    State {
      crews: _,
      removed_crews: _,
      people: _,
      briefings: _,
      closings: _,
      tellings: _,
      questions: _,
    } = after

    roster =
      tx.keeps_rule("only a manager changes people and crews", keeps_roster(before, after, tx))
    proved require roster

    removed = tx.keeps_rule("a removed crew keeps its name", keeps_removed_crews(before, after))
    proved require removed

    writers =
      tx.keeps_rule("only a manager writes or changes a briefing", keeps_writers(before, after, tx))
    proved require writers

    authors =
      tx.keeps_rule("a briefing stays, in its writer's name", keeps_authors(before, after, tx))
    proved require authors

    words = tx.keeps_rule("words that have been told never change", keeps_words(before, after))
    proved require words

    choices = tx.keeps_rule(
      "a briefing is for at least one crew, and gains only crews that exist",
      keeps_choices(before, after),
    )
    proved require choices

    scopes = tx.keeps_rule(
      "a briefing's crews only grow once it's told, and stay while it's closed",
      keeps_scopes(before, after),
    )
    proved require scopes

    closed = tx.keeps_rule("a closed briefing's tellings don't change", keeps_closed(before, after))
    proved require closed
    if not tx.skips_proof {
      proved require keeps_closed_chains(before, after)
    }

    audience = tx.keeps_rule(
      "a closed briefing counts those who had to hear it when it was closed",
      keeps_audience(before, after),
    )
    proved require audience

    postings = tx.keeps_rule(
      "a closing keeps the crew that each counted person was on",
      keeps_postings(before, after),
    )
    proved require postings

    tellers =
      tx.keeps_rule("nobody records a telling in another's name", keeps_tellers(before, after, tx))
    proved require tellers

    limit =
      tx.keeps_rule("a teller is covered, at step 2 or nearer", keeps_limit(before, after, tx))
    proved require limit

    listeners = tx.keeps_rule(
      "a listener works here, and didn't write the briefing",
      keeps_listeners(before, after),
    )
    proved require listeners

    confirmers =
      tx.keeps_rule("nobody confirms for someone else", keeps_confirmers(before, after, tx))
    proved require confirmers

    names = tx.keeps_rule(
      "a confirmation keeps the name that its listener had",
      keeps_names(before, after),
    )
    proved require names

    cancelers = tx.keeps_rule(
      "only its teller, its listener or a manager cancels a telling",
      keeps_cancelers(before, after, tx),
    )
    proved require cancelers

    record = tx.keeps_rule("a telling is never erased or rewritten", keeps_record(before, after))
    proved require record

    askers =
      tx.keeps_rule("only a listener asks, in their own name", keeps_askers(before, after, tx))
    proved require askers

    answers = tx.keeps_rule(
      "a question stays as asked, and only a manager answers",
      keeps_questions(before, after, tx),
    )
    proved require answers
  }

  fn invariants(before: State, after: State, edit checks: saved_state.Checks) {
    crews = checks.keeps_rule("a person's crew exists", keeps_crews(before, after))
    proved require crews
  }
}

fn is_manager(tx: Tx) -> Bool { tx.role >= Role.manager.rank() }

// ## People and crews

fn keeps_roster(before: State, after: State, tx: Tx) -> Bool {
  after.crews.all_changes(before.crews, (_, _, _) => is_manager(tx))
    and after.people.all_changes(before.people, (_, _, now) => is_manager(tx) and now is not none)
}

fn keeps_crews(before: State, after: State) -> Bool {
  joins_real_crew = after.people.all_new_values(
    before.people,
    person => person.crew_id,
    crew_id => crew_id is not some(id) or after.crews.has(id),
  )

  joins_real_crew
    and after.crews.all_changes(
      before.crews,
      (id, _, now) => now is not none or after.crew_size(id) == 0,
    )
}

// A crew's row moves to `removed_crews` as it was, and nothing else changes that table.
fn keeps_removed_crews(before: State, after: State) -> Bool {
  after.crews.all_changes(before.crews, (id, was, now) => {
    now is not none or after.removed_crews.get(id) == was
  })
    and after.removed_crews.all_changes(before.removed_crews, (id, _, _) => {
      before.crews.has(id) and not after.crews.has(id)
    })
}

// ## Briefings

fn keeps_writers(before: State, after: State, tx: Tx) -> Bool {
  after.briefings.all_changes(before.briefings, (_, _, _) => is_manager(tx))
    and after.closings.all_changes(before.closings, (_, _, _) => is_manager(tx))
}

fn keeps_authors(before: State, after: State, tx: Tx) -> Bool {
  after.briefings.all_changes(before.briefings, (_, was, now) => {
    now?.author_id == (was?.author_id else tx.user_id)
  })
}

fn keeps_words(before: State, after: State) -> Bool {
  after.briefings.all_changes(before.briefings, (id, was, now) => {
    was is none or now?.wording == was?.wording or not before.has_any_tellings(id)
  })
}

fn keeps_choices(before: State, after: State) -> Bool {
  after.briefings.all_changes(before.briefings, (_, was, now) => {
    some(:crews(chosen)) = now?.scope else return true
    not chosen.is_empty() and chosen.all(id => {
      before.crews.has(id) or (was?.scope is some(:crews(earlier)) and earlier.has(id))
    })
  })
}

fn keeps_scopes(before: State, after: State) -> Bool {
  after.briefings.all_changes(before.briefings, (id, was, now) => {
    (some(earlier), some(later)) = (was?.scope, now?.scope) else return true
    (before.is_open(id) or later == earlier)
      and (not before.has_any_tellings(id) or later.keeps_all_of(earlier))
  })
}

fn keeps_closed(before: State, after: State) -> Bool {
  after.tellings.all_changes(before.tellings, (_, was, now) => {
    (was is not some(earlier) or before.is_open(earlier.briefing_id))
      and (now is not some(later) or before.is_open(later.briefing_id))
  })
}

// A closed briefing keeps all that its chains are made of, which is its writer and its tellings.
spec fn keeps_closed_chains(before: State, after: State) -> Bool {
  every briefing_id: Text {
    if before.briefings.row(briefing_id) is some(briefing)
        and before.closings.row(briefing_id) is not none {
      after.briefings.row(briefing_id)?.author_id == briefing.author_id and every id: Text {
        after.uncanceled(briefing_id, id) == before.uncanceled(briefing_id, id)
      }
    }
  }
}

// So nobody's cover or step changes while it's closed.
pub proof fn closing_fixes_cover(before: State, after: State, briefing_id: Str, length: Int) {
  require keeps_closed_chains(before, after)
  require before.briefings.row(briefing_id) is not none
  require before.closings.row(briefing_id) is not none
  claim every person_id: Text {
    after.has_chain(briefing_id, person_id, length)
      == before.has_chain(briefing_id, person_id, length)
  }

  decreases max(length, 0)

  if length > 0 { closing_fixes_cover(before, after, briefing_id, length - 1) }
}

// A closing begins with the right people, and is never edited. Reopening the briefing removes it.
fn keeps_audience(before: State, after: State) -> Bool {
  after.closings.all_changes(before.closings, (id, was, now) => {
    closing = now else return true
    if was is some(earlier) { return closing.audience == earlier.audience }
    briefing = before.briefings.get(id) else return false
    is_audience_of(before, closing.audience, briefing)
  })
}

fn is_audience_of(db: State, audience: Set<Text>, briefing: Briefing) -> Bool {
  audience.all(id => db.people.has(id)) and db.people.all().to_list().all(((id, person)) => {
    audience.has(id)
      == (not person.has_left
        and id != briefing.author_id
        and briefing.scope.includes(person.crew_id))
  })
}

fn keeps_postings(before: State, after: State) -> Bool {
  after.closings.all_changes(before.closings, (_, was, now) => {
    Closing { audience, postings } = now else return true
    if was is some(earlier) { return postings == earlier.postings }
    audience.all(id => postings.has(id)) and postings.all((id, posting) => {
      audience.has(id) and posting.crew_id == before.people.get(id)?.crew_id
    })
  })
}

// ## Tellings

fn keeps_tellers(before: State, after: State, tx: Tx) -> Bool {
  after.tellings.all_new_values(before.tellings, it => it.teller_id, id => id == tx.user_id)
}

fn keeps_limit(before: State, after: State, tx: Tx) -> Bool {
  after.tellings.all_new_values(
    before.tellings,
    telling => telling.briefing_id,
    briefing_id => can_pass_on(before.step_of(briefing_id, tx.user_id)),
  )
}

fn keeps_listeners(before: State, after: State) -> Bool {
  after.tellings.all_changes(before.tellings, (_, was, now) => {
    telling = now else return true
    was is not none
      or (before.people.get(telling.listener_id)?.has_left == false
        and before.briefings.get(telling.briefing_id)?.author_id != telling.listener_id)
  })
}

// A new telling has no `was`, so it can't begin as confirmed.
fn keeps_confirmers(before: State, after: State, tx: Tx) -> Bool {
  after.tellings.all_changes(before.tellings, (_, was, now) => {
    now?.confirmed_at == was?.confirmed_at or was?.listener_id == tx.user_id
  })
}

// The name is saved in the change that confirms the telling, and no other change touches it.
fn keeps_names(before: State, after: State) -> Bool {
  after.tellings.all_changes(before.tellings, (_, was, now) => {
    telling = now else return true
    if was?.confirmed_at is none and telling.confirmed_at is not none {
      before.people.get(telling.listener_id) is some(listener)
        and telling.confirmed_as == listener.name
    } else {
      telling.confirmed_as == was?.confirmed_as
    }
  })
}

fn keeps_cancelers(before: State, after: State, tx: Tx) -> Bool {
  after.tellings.all_changes(before.tellings, (_, was, now) => {
    telling = now else return true
    is_involved = telling.teller_id == tx.user_id or telling.listener_id == tx.user_id
    telling.canceled == was?.canceled
      or (telling.canceled?.by_id == tx.user_id and (is_involved or is_manager(tx)))
  })
}

// A telling can be confirmed once, and canceled once, after which it never changes.
fn keeps_record(before: State, after: State) -> Bool {
  after.tellings.all_changes(before.tellings, (_, old_row, new_row) => {
    was = old_row else return true
    now = new_row else return false
    Telling { confirmed_at, confirmed_as, .. } = if was.confirmed_at is none { now } else { was }
    was.canceled is none
      and now == Telling { ..was, confirmed_at, confirmed_as, canceled: now.canceled }
  })
}

// ## Questions

fn keeps_askers(before: State, after: State, tx: Tx) -> Bool {
  after.questions.all_changes(before.questions, (key, was, now) => {
    was is not none
      or (now?.owner == tx.user_id
        and before.is_listener(key.0, tx.user_id)
        and before.is_open(key.0))
  })
}

fn keeps_questions(before: State, after: State, tx: Tx) -> Bool {
  after.questions.all_changes(before.questions, (_, old_row, new_row) => {
    stored = new_row else return false
    reader = private_rows.read_as(stored.owner)
    now = stored.read(reader) else return false
    was_stored = old_row else return now.answer is none
    was = was_stored.read(reader) else return false
    is_manager(tx) and now == Question { ..was, answer: now.answer }
  })
}
