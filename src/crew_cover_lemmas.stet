// Proves that a crew's page misses nobody, and that questions don't affect the people on it.
part of crew_cover

proof fn misses_nobody(db: State, crew_id: Text, briefings: [CrewBriefing]) {
  require every listed in briefings { listed.is_right(db, crew_id) }
  require every id: Text {
    (db.is_open(id) and db.is_for(id, crew_id)) == any listed in briefings { listed.id == id }
  }

  claim every id: Text {
    every person_id: Text {
      if db.people.row(person_id)?.crew_id == crew_id and is_missing(db, id, person_id) {
        any listed in briefings {
          listed.id == id and any gap in listed.gaps { gap.person.id == person_id }
        }
      }
    }
  }
}

// Asking and answering each claim to change nothing but questions. So neither changes which
// briefings are on a crew's page, whom it lists as uncovered, or whom it suggests.
pub proof fn questions_change_nobody(before: State, after: State, user: User, crew_id: Text) {
  require before.differs_only_in_questions(after)
  claim if show(user, before, crew_id) returns earlier
      and show(user, after, crew_id) returns later {
    (every id: Text {
      (any was in earlier.briefings { was.id == id }) == any now in later.briefings { now.id == id }
    })
      and every was in earlier.briefings {
        every now in later.briefings { was.id != now.id or was.has_same_people(now) }
      }
  }

  if show(user, before, crew_id) returns earlier and show(user, after, crew_id) returns later {
    prove every was in earlier.briefings {
      every now in later.briefings { was.id != now.id or was.has_same_people(now) }
    } by {
      if was.id == now.id { same_people(before, after, crew_id, was, now) }
    }
  }
}

proof fn same_people(
  before: State,
  after: State,
  crew_id: Text,
  was: CrewBriefing,
  now: CrewBriefing,
) {
  require before.differs_only_in_questions(after) and was.id == now.id
  require was.is_right(before, crew_id) and now.is_right(after, crew_id)
  claim was.has_same_people(now)

  state.steps_follow_tellings(before, after)
  prove every id: Text {
    before.has_chain(was.id, id, 3) == after.has_chain(was.id, id, 3)
      and before.has_chain(was.id, id, 2) == after.has_chain(was.id, id, 2)
  } by {
    prove before.distance(was.id, id) == after.distance(was.id, id)
  }
}

spec fn CrewBriefing.has_same_people(self, other: CrewBriefing) -> Bool {
  are_same_people(@gaps.map(gap => gap.person), other.gaps.map(gap => gap.person))
    and are_same_people(@tellers.on_crew, other.tellers.on_crew)
    and are_same_people(@tellers.elsewhere, other.tellers.elsewhere)
}

spec fn are_same_people(some_people: [Colleague], others: [Colleague]) -> Bool {
  every id: Text {
    (any it in some_people { it.id == id }) == any it in others { it.id == id }
  }
}
