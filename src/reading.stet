// One briefing's own screen: its words, where the user stands, and how each crew is doing.
import server/backend { User }
import ../share/steps { Tally }
import ./access
import ./board { Pending, Summary }
import ./briefings { Wording }
import ./coverage
import ./coverage { Coverage, Group, Tellers }
import ./state { State }

pub data CrewTally { name: Text, tally: Tally }

// `my_chain` has the names from the manager to the user, and is empty if they're uncovered.
pub data Reading {
  summary: Summary,
  wording: Wording,
  crews: List<CrewTally>,
  pending: List<Pending>,
  my_chain: List<Text>,
  my_tellers: Tellers,
}

export query briefing(user: User, db: State, id: Text) -> Reading {
  claim if succeeds {
    result.summary.id == id and result.summary.is_right(db, user)
  }

  claim if succeeds {
    result.my_tellers.are_right(db, id, db.people.row(user.id)?.crew_id)
  }

  cover = Coverage(db, user, id)
  crews = coverage.by_crew(db, cover.audience(db))
  Reading {
    summary: board.summarize(db, user, cover),
    wording: cover.briefing.wording,
    crews: crews.map(crew => CrewTally { name: crew.name, tally: coverage.tally(crew.people) }),
    pending: board.pending_for(db, user, cover),
    my_chain: cover.chain_to(db, user.id).map(person_id => db.name_of(person_id)),
    my_tellers: cover.tellers_for(db, db.people.get(user.id)?.crew_id),
  }
}

// What a teller needs. `groups` has the chosen crews and then the others, and the teller's own crew
// leads its half. Each group begins with those who aren't covered.
pub data Talk {
  wording: Wording,
  answers: List<access.SharedAnswer>,
  listeners_step: Int,
  groups: List<Group>,
  already_told: List<Text>,
}

export query talk(user: User, db: State, id: Text) -> Talk {
  saved = access.briefing_to_tell(db, user, id)
  cover = Coverage(db, user, id)
  others = cover.everyone(db).filter(person => {
    not person.has_left and person.id != saved.author_id and person.id != user.id
  })

  groups = coverage.by_crew(db, others.sorted_by(person => person.standing.is_covered()))
  my_crew = db.people.get(user.id)?.crew_id
  Talk {
    wording: saved.wording,
    answers: access.questions(db, user, id).filter_map(it => it.shared),
    listeners_step: (cover.step(user.id) else panic("a teller is covered")) + 1,
    groups: groups.sorted_by(group => {
      (not saved.scope.includes(group.crew_id), my_crew is none or group.crew_id != my_crew)
    }),
    already_told: others
      .filter(person => db.has_telling_between(id, user.id, person.id))
      .map(it => it.id),
  }
}
