// A foreman's view of their crew: who is still uncovered, which coworkers could tell them, and the
// answers to pass on.
part crew_cover_lemmas

import time
import server/backend { User }
import ../share/steps { Tally, can_pass_on }
import ./access
import ./coverage
import ./coverage { Colleague, Coverage, Tellers }
import ./crew_answers
import ./crew_answers { CrewAnswers }
import ./state { State }

// Someone who is uncovered. `told_by` has the tellers whose tellings would cover them once they've
// confirmed.
pub data Gap { key id: Text, person: Colleague, told_by: List<Text> }

// A briefing as it stands for one crew. `tally` counts just that crew, and `may_tell` says whether
// the reader is near enough to give it.
pub data CrewBriefing {
  key id: Text,
  title: Text,
  due: time.Date?,
  crews: List<Text>?,
  tally: Tally,
  may_tell: Bool,
  gaps: List<Gap>,
  tellers: Tellers,
  answers: CrewAnswers,
}

pub data CrewCover { name: Text, site: Text, foremen: List<Text>, briefings: List<CrewBriefing> }

// The foreman's two lists have just the right people, under the right title and counts.
spec fn CrewBriefing.is_right(self, db: State, crew_id: Text) -> Bool {
  coverage.lists_just(db, @id, @gaps.map(gap => gap.person), (id, person) => {
    person.crew_id == crew_id and db.has_to_hear(@id, id) and not db.has_chain(@id, id, 3)
  })
    and db.briefings.row(@id)?.wording.title == @title
    and @tellers.are_right(db, @id, crew_id)
    and coverage.counts_just(
      db,
      @id,
      @tally,
      (id, person) => person.crew_id == crew_id and db.has_to_hear(@id, id),
    )
}

spec fn is_missing(db: State, briefing_id: Str, person_id: Str) -> Bool {
  db.is_open(briefing_id)
    and db.has_to_hear(briefing_id, person_id)
    and not db.has_chain(briefing_id, person_id, 3)
}

export query show(user: User, db: State, crew_id: Text) -> CrewCover {
  spec is_its_foreman =
    db.people.row(user.id) is some(me) and me.is_foreman and me.crew_id == crew_id
  claim succeeds
    == (db.crews.row(crew_id) is not none and (is_its_foreman or access.is_manager(user)))
  claim if succeeds {
    every listed in result.briefings { listed.is_right(db, crew_id) }
  }

  claim if succeeds {
    every id: Text {
      (db.is_open(id) and db.is_for(id, crew_id))
        == any listed in result.briefings { listed.id == id }
    }
  }

  claim if succeeds {
    every listed in result.briefings { listed.answers.are_right(db, user, listed.id, crew_id) }
  }

  // Leaving briefings off the page never hides anyone who still has to hear one.
  claim if succeeds {
    every id: Text {
      every person_id: Text {
        if db.people.row(person_id)?.crew_id == crew_id and is_missing(db, id, person_id) {
          any listed in result.briefings {
            listed.id == id and any gap in listed.gaps { gap.person.id == person_id }
          }
        }
      }
    }
  }

  crew = access.crew(db, user, crew_id)
  briefings = gaps_first(crew_briefings(db, user, crew_id, open_for(db, user, crew_id)))
  prove every id: Text {
    (db.is_open(id) and db.is_for(id, crew_id)) == any listed in briefings { listed.id == id }
  }

  proof misses_nobody(db, crew_id, briefings)
  CrewCover { name: crew.name, site: crew.site, foremen: foremen_of(db, crew_id), briefings }
}

// The open briefings that are for this crew or the whole firm.
fn open_for(db: State, user: User, crew_id: Text) -> List<Coverage> {
  claim succeeds and every cover in result { cover.is_of(db) and db.is_open(cover.briefing_id) }
  claim succeeds and every id: Text {
    (db.is_open(id) and db.is_for(id, crew_id)) == any cover in result { cover.briefing_id == id }
  }

  coverage.of_open_briefings(db, user).filter(it => it.briefing.scope.includes(crew_id))
}

// The briefings that someone still has to hear come first.
fn gaps_first(briefings: [CrewBriefing]) -> List<CrewBriefing> {
  claim every listed in result {
    any given in briefings { identical(listed, given) }
  }

  claim every given in briefings {
    any listed in result { identical(listed, given) }
  }

  briefings.sorted_by(briefing => briefing.gaps.is_empty())
}

// This reads questions, and privacy.stet can't follow a loop that does. So the loop has a function
// to itself, whose claim says what each item is.
pub fn crew_briefings(
  db: State,
  user: User,
  crew_id: Str,
  covers: [Coverage],
) -> List<CrewBriefing> {
  proved require every cover in covers { cover.is_of(db) and db.is_open(cover.briefing_id) }
  claim result.size == covers.size and every i, cover in covers {
    crew_briefing(db, user, crew_id, cover) returns _
      and identical(result[i], crew_briefing(db, user, crew_id, cover))
  }

  claim every listed in result {
    listed.is_right(db, crew_id) and listed.answers.are_right(db, user, listed.id, crew_id)
  }

  claim every id: Text {
    (any cover in covers { cover.briefing_id == id }) == any listed in result { listed.id == id }
  }

  covers.map(cover => crew_briefing(db, user, crew_id, cover))
}

pub fn crew_briefing(db: State, user: User, crew_id: Str, cover: Coverage) -> CrewBriefing {
  proved require cover.is_of(db) and db.is_open(cover.briefing_id)
  claim result.id == cover.briefing_id and result.is_right(db, crew_id)
  claim result.answers.are_right(db, user, cover.briefing_id, crew_id)

  on_crew = cover.audience(db).filter(person => person.crew_id == crew_id)
  uncovered = on_crew.filter(person => not person.standing.is_covered())
  gaps = uncovered.map(person => gap_for(db, cover, person))
  proof coverage.tally_is_right(db, cover.briefing_id, on_crew, (id, person) => {
    person.crew_id == crew_id and db.has_to_hear(cover.briefing_id, id)
  })

  prove coverage.lists_just(db, cover.briefing_id, uncovered, (id, person) => {
    person.crew_id == crew_id
      and db.has_to_hear(cover.briefing_id, id)
      and not db.has_chain(cover.briefing_id, id, 3)
  })

  prove identical(gaps.map(gap => gap.person), uncovered)
  CrewBriefing {
    id: cover.briefing_id,
    title: cover.briefing.wording.title,
    due: cover.briefing.due,
    crews: db.chosen_crew_names(cover.briefing.scope),
    tally: coverage.tally(on_crew),
    may_tell: can_pass_on(cover.step(user.id)),
    gaps,
    tellers: cover.tellers_for(db, crew_id),
    answers: crew_answers.of_briefing(db, user, cover.briefing_id, crew_id),
  }
}

fn gap_for(db: State, cover: Coverage, person: Colleague) -> Gap {
  tellers = cover.heard_by(person.id).values().map(telling => telling.teller_id)
  Gap {
    id: person.id,
    person,
    told_by: tellers.filter(id => can_pass_on(cover.step(id))).map(id => db.name_of(id)),
  }
}

fn foremen_of(db: State, crew_id: Str) -> List<Text> {
  on_crew = db.people.all_with_key(it => it.crew, crew_id).values()
  on_crew.filter(person => person.is_foreman).map(person => person.name).sorted()
}

// `uncovered` counts the people who are uncovered for an open briefing that they have to hear.
pub data Overview { key id: Text, foremen: List<Text>, uncovered: Int }

spec fn is_all_covered(db: State, crew_id: Text) -> Bool {
  every person_id: Text {
    every briefing_id: Text {
      if db.people.row(person_id)?.crew_id == crew_id { not is_missing(db, briefing_id, person_id) }
    }
  }
}

fn count_uncovered(db: State, covers: [Coverage], crew_id: Text) -> Int {
  proved require every cover in covers { cover.is_of(db) }
  proved require every id: Text {
    db.is_open(id) == any cover in covers { cover.briefing_id == id }
  }

  claim (result == 0) == is_all_covered(db, crew_id)

  on_crew = db.people.all_with_key(it => it.crew, crew_id).keys()
  prove every id: Text { on_crew.has(id) == (db.people.row(id)?.crew_id == crew_id) }
  on_crew.count(
    person_id => covers.any(cover => cover.has_to_hear(person_id) and cover.step(person_id) is none)
  )
}

// This has each crew whose page the user may open.
export query overview(user: User, db: State) -> List<Overview> {
  claim if succeeds {
    every crew in result { (crew.uncovered == 0) == is_all_covered(db, crew.id) }
  }

  crew_ids = db.crews.all().keys().filter(id => access.may_see_crew(db, user, id))
  if crew_ids.is_empty() { return [] }

  covers = coverage.of_open_briefings(db, user)
  crew_ids.map(id => Overview {
    id,
    foremen: foremen_of(db, id),
    uncovered: count_uncovered(db, covers, id),
  })
}
