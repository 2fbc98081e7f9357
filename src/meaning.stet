// What the brief's words mean, in terms of the saved rows. Claims are written with these, and the
// server never runs them. They call none of its code, so that one slip can't change both.
part of state

// The telling that has this id, if it's of this briefing and hasn't been canceled.
pub spec fn State.uncanceled(self, briefing_id: Str, id: Text) -> Telling? {
  telling = try @tellings.row(id)
  if telling.briefing_id == briefing_id and telling.canceled is none { telling } else { none }
}

// At most `length` confirmed tellings of the briefing lead from its writer to this person.
pub spec fn State.has_chain(self, briefing_id: Str, person_id: Str, length: Int) -> Bool {
  @has_chain_without(none, briefing_id, person_id, length)
}

spec fn State.has_chain_without(
  self,
  skipped_id: Text?,
  briefing_id: Str,
  person_id: Str,
  length: Int,
) -> Bool {
  decreases max(length, 0)

  briefing = @briefings.row(briefing_id) else return false
  person_id == briefing.author_id
    or (length > 0 and any id: Text {
      skipped_id != id
        and @uncanceled(briefing_id, id) is some(telling)
        and telling.listener_id == person_id
        and telling.confirmed_at is not none
        and @has_chain_without(skipped_id, briefing_id, telling.teller_id, length - 1)
    })
}

// This teller has recorded telling this listener, and that hasn't been canceled.
pub spec fn State.has_telling(self, briefing_id: Str, teller_id: Str, listener_id: Str) -> Bool {
  any id: Text {
    @uncanceled(briefing_id, id) is some(telling)
      and telling.teller_id == teller_id
      and telling.listener_id == listener_id
  }
}

// The listener has confirmed hearing it from this teller, and that hasn't been canceled.
pub spec fn State.has_link(self, briefing_id: Str, teller_id: Str, listener_id: Str) -> Bool {
  any id: Text {
    @uncanceled(briefing_id, id) is some(telling)
      and telling.teller_id == teller_id
      and telling.listener_id == listener_id
      and telling.confirmed_at is not none
  }
}

// They've confirmed hearing it from someone, and that hasn't been canceled. They may be uncovered.
pub spec fn State.has_confirmed(self, briefing_id: Str, person_id: Str) -> Bool {
  any id: Text {
    @uncanceled(briefing_id, id) is some(telling)
      and telling.listener_id == person_id
      and telling.confirmed_at is not none
  }
}

// These people are a shortest chain from the briefing's writer to this one, or there's no chain and
// no people.
pub spec fn State.is_shortest_chain(self, briefing_id: Str, person_id: Str, chain: [Text]) -> Bool {
  step = @distance(briefing_id, person_id) else return chain.is_empty()
  chain.size == step + 1
    and @briefings.row(briefing_id)?.author_id == chain[0]
    and chain[step] == person_id
    and every i in 0..step { @has_link(briefing_id, chain[i], chain[i + 1]) }
}

// This is a saved telling that counts, to this person from someone who is a step nearer.
pub spec fn State.is_last_link(self, briefing_id: Str, person_id: Str, telling: Telling) -> Bool {
  (any id: Text { @uncanceled(briefing_id, id) == telling })
    and telling.listener_id == person_id
    and telling.confirmed_at is not none
    and @distance(briefing_id, telling.teller_id) is some(nearer)
    and @distance(briefing_id, person_id) is some(step)
    and step == nearer + 1
}

// The length of someone's shortest chain, or none if they have none of three steps or fewer.
pub spec fn State.distance(self, briefing_id: Str, person_id: Str) -> Step? {
  claim (result is not none) == @has_chain(briefing_id, person_id, 3)
  claim (result is some(0..=2)) == @has_chain(briefing_id, person_id, 2)

  proof longer_chains_count(self, briefing_id, 0)
  proof longer_chains_count(self, briefing_id, 1)
  proof longer_chains_count(self, briefing_id, 2)

  if @has_chain(briefing_id, person_id, 0) { return 0 }
  if @has_chain(briefing_id, person_id, 1) { return 1 }
  if @has_chain(briefing_id, person_id, 2) { return 2 }
  if @has_chain(briefing_id, person_id, 3) { return 3 }
  none
}

pub spec fn State.has_same_steps(self, other: State) -> Bool {
  every briefing_id: Text {
    every person_id: Text {
      @distance(briefing_id, person_id) == other.distance(briefing_id, person_id)
    }
  }
}

// Someone who is uncovered is waiting if confirming a telling would cover them.
pub spec fn State.standing(self, briefing_id: Str, person_id: Str) -> Standing {
  if @distance(briefing_id, person_id) is some(step) { return :covered(step) }
  is_waiting = any id: Text {
    @uncanceled(briefing_id, id) is some(telling)
      and telling.listener_id == person_id
      and @has_chain(briefing_id, telling.teller_id, 2)
  }

  was_told = any id: Text { @uncanceled(briefing_id, id)?.listener_id == person_id }
  if is_waiting { :waiting } else if was_told { :cut_off } else { :untold }
}

// They're covered, but every chain that covers them goes through this telling.
pub spec fn State.relies_on(self, briefing_id: Str, person_id: Str, id: Text) -> Bool {
  @has_chain(briefing_id, person_id, 3) and not @has_chain_without(id, briefing_id, person_id, 3)
}

// The briefing is for the whole firm, or this is one of its chosen crews.
pub spec fn State.is_for(self, briefing_id: Str, crew_id: Text?) -> Bool {
  briefing = @briefings.row(briefing_id) else return false
  match briefing.scope {
    :whole_firm => true
    :crews(chosen) => crew_id is some(id) and chosen.has(id)
  }
}

// Anyone who works here can be told a briefing, apart from its writer.
pub spec fn State.may_hear(self, briefing_id: Str, person_id: Str) -> Bool {
  @people.row(person_id)?.has_left == false and @briefings.row(briefing_id)?.author_id != person_id
}

// Of those, it counts the ones whose crew it's for, until its closing fixes who that was.
pub spec fn State.has_to_hear(self, briefing_id: Str, person_id: Str) -> Bool {
  if @closings.row(briefing_id) is some(closing) { return closing.audience.has(person_id) }
  @may_hear(briefing_id, person_id) and @is_for(briefing_id, @people.row(person_id)?.crew_id)
}

// The crew that a briefing puts someone under. It's today's, unless its closing kept theirs.
pub spec fn State.listed_crew(self, briefing_id: Str, person_id: Str) -> Text? {
  if @closings.row(briefing_id)?.postings.get(person_id) is some(kept) { return kept.crew_id }
  @people.row(person_id)?.crew_id
}

// A crew goes by today's name, or by its last one if it has been removed.
pub spec fn State.is_crew_called(self, crew_id: Text?, name: Str) -> Bool {
  id = crew_id else return name == "No crew"
  if @crews.row(id) is some(crew) { return name == crew.name }
  @removed_crews.row(id) is some(removed) and name == "{removed.name} (removed)"
}

pub spec fn State.has_unanswered(self, briefing_id: Str) -> Bool {
  any id: Text {
    @question_row(briefing_id, id) is some(stored)
      and stored.read(private_rows.read_as(stored.owner)) is some(question)
      and question.answer is none
  }
}

// The question and its answer, if it has one and this reader may read it.
pub spec fn State.answered_words(self, briefing_id: Str, id: Str, reader: User) -> (Text, Text)? {
  stored = try @question_row(briefing_id, id)
  question = try stored.read(private_rows.read_as(stored.owner))
  answer = try question.answer
  if answer.is_shared or @known_asker(briefing_id, id, reader) is not none {
    (question.text, answer.text)
  } else {
    none
  }
}

// The question has an answer, and that's shared with everyone.
pub spec fn State.is_shared(self, briefing_id: Str, id: Str) -> Bool {
  stored = @question_row(briefing_id, id) else return false
  stored.read(private_rows.read_as(stored.owner))?.answer?.is_shared == true
}

// Who asked the question, if this reader may know.
pub spec fn State.known_asker(self, briefing_id: Str, id: Str, reader: User) -> Text? {
  asker_id = try @question_row(briefing_id, id)?.owner
  if reader.id == asker_id or reader.role >= Role.manager.rank() { asker_id } else { none }
}

pub spec fn State.headcount(self, is_counted: fn(Text, Person) -> Bool) -> Int {
  @people.entries().count(((id, person)) => is_counted(id, person))
}

// ## Lemmas

proof fn longer_chains_count(db: State, briefing_id: Str, length: Int) {
  require length < 3
  claim every person_id: Text {
    if db.has_chain(briefing_id, person_id, length) {
      db.has_chain(briefing_id, person_id, length + 1)
    }
  }

  decreases max(length, 0)

  if length > 0 { longer_chains_count(db, briefing_id, length - 1) }
}

// A confirmed telling puts its listener at most a step beyond its teller, and someone who is
// covered has one that puts them exactly there.
pub proof fn steps_follow_links(db: State, briefing_id: Str, person_id: Str, step: Step) {
  require db.distance(briefing_id, person_id) == step and step > 0
  claim any teller_id: Text {
    db.has_link(briefing_id, teller_id, person_id)
      and db.distance(briefing_id, teller_id) is some(nearer)
      and nearer == step - 1
  }

  claim every teller_id: Text {
    if db.has_link(briefing_id, teller_id, person_id)
        and db.distance(briefing_id, teller_id) is some(nearer) {
      nearer >= step - 1
    }
  }
}

// chains.stet is given one briefing's tellings and its writer, and then means the same by a chain.
proof fn chains_agree(
  db: State,
  briefing_id: Str,
  tellings: Tellings,
  manager: Str,
  person_id: Str,
  length: Int,
  skipped_id: Text?,
) {
  require db.briefings.row(briefing_id)?.author_id == manager
  require every id: Text {
    tellings.get(id)
      == if db.tellings.row(id)?.briefing_id == briefing_id and skipped_id != id {
        db.tellings.row(id)
      } else {
        none
      }
  }

  claim db.has_chain_without(skipped_id, briefing_id, person_id, length)
    == chains.has_chain(tellings, manager, person_id, length)
  decreases max(length, 0)

  if length > 0 {
    prove every teller_id: Text {
      db.has_chain_without(skipped_id, briefing_id, teller_id, length - 1)
        == chains.has_chain(tellings, manager, teller_id, length - 1)
    } by {
      chains_agree(db, briefing_id, tellings, manager, teller_id, length - 1, skipped_id)
    }
  }
}

// Canceling a telling leaves just the chains that didn't go through it. So it makes no new one, and
// loses none if the telling didn't count. With the claim on `State.relying_on`, that means it
// uncovers exactly the people whom that names.
pub proof fn canceling_drops_its_chains(
  before: State,
  after: State,
  id: Text,
  briefing_id: Str,
  length: Int,
) {
  require identical(after.briefings, before.briefings)
  require after.tellings.row(id)?.canceled is not none
  require every other: Text {
    other == id or after.tellings.row(other) == before.tellings.row(other)
  }

  claim every person_id: Text {
    after.has_chain(briefing_id, person_id, length)
      == before.has_chain_without(id, briefing_id, person_id, length)
  }

  claim every person_id: Text {
    after.has_chain(briefing_id, person_id, length)
        == before.has_chain(briefing_id, person_id, length)
      or (before.has_chain(briefing_id, person_id, length)
        and before.uncanceled(briefing_id, id)?.confirmed_at is not none)
  }

  decreases max(length, 0)

  if length > 0 {
    canceling_drops_its_chains(before, after, id, briefing_id, length - 1)
  }
}

spec fn has_same_links(before: State, after: State) -> Bool {
  identical(after.tellings, before.tellings) and every id: Text {
    after.briefings.row(id)?.author_id == before.briefings.row(id)?.author_id
  }
}

// Steps depend on nothing but the tellings and who wrote each briefing.
pub proof fn steps_follow_tellings(before: State, after: State) {
  require has_same_links(before, after)
  claim after.has_same_steps(before)

  same_chains(before, after, 0)
  same_chains(before, after, 1)
  same_chains(before, after, 2)
  same_chains(before, after, 3)
}

proof fn same_chains(before: State, after: State, length: Int) {
  require has_same_links(before, after)
  claim every briefing_id: Text {
    every person_id: Text {
      after.has_chain(briefing_id, person_id, length)
        == before.has_chain(briefing_id, person_id, length)
    }
  }

  decreases max(length, 0)

  if length > 0 { same_chains(before, after, length - 1) }
}
