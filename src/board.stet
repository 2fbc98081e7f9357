// The first screen: what's waiting for the user to confirm, and how far each briefing has got.
import time
import server/backend { User }
import ../share/steps { Standing, Step, Tally }
import ./access
import ./coverage
import ./coverage { Coverage }
import ./questions
import ./state { State }

// A telling that the user has yet to confirm or deny. `step` is where confirming it would leave
// them, which is none if they'd still be uncovered.
pub data Pending {
  key id: Text,
  briefing_id: Text,
  title: Text,
  teller: Text,
  recorded_at: Moment,
  step: Step?,
}

pub data Summary {
  key id: Text,
  title: Text,
  author: Text,
  written_at: Moment,
  due: time.Date?,
  crews: List<Text>?,  // The chosen crews' names, in order, or none if it's for the whole firm.
  is_closed: Bool,
  tally: Tally,
  my_standing: Standing,
  is_for_other_crews: Bool,
  has_pending: Bool,  // The user has a telling of it to confirm.
  questions: questions.Counts,
}

pub spec fn Summary.is_right(self, db: State, user: User) -> Bool {
  coverage.counts_just(db, @id, @tally, (id, _) => db.has_to_hear(@id, id))
    and db.briefings.row(@id)?.wording.title == @title
    and @my_standing == db.standing(@id, user.id)
    and @is_for_other_crews != db.is_for(@id, db.people.row(user.id)?.crew_id)
}

// A closed briefing, and how many of its questions are unanswered.
pub data Unanswered { key id: Text, title: Text, count: Int }

pub data Board { pending: List<Pending>, briefings: List<Summary>, unanswered: List<Unanswered> }

export query show(user: User, db: State) -> Board {
  claim if succeeds {
    every summary in result.briefings { summary.is_right(db, user) }
  }

  claim succeeds and every id: Text {
    db.is_open(id) == any summary in result.briefings { summary.id == id }
  }

  // No unanswered question is off a manager's board, since the open briefings are all there too.
  claim succeeds and every id: Text {
    (any listed in result.unanswered { listed.id == id })
      == (access.is_manager(user)
        and db.briefings.row(id) is not none
        and not db.is_open(id)
        and db.has_unanswered(id))
  }

  open = coverage.of_open_briefings(db, user)
  Board {
    pending: all_pending(db, user, open),
    briefings: summarize_all(db, user, open),
    unanswered: if access.is_manager(user) { closed_with_questions(db, user) } else { [] },
  }
}

// The newest comes first. There may be years of these, so their coverage isn't worked out.
fn closed_with_questions(db: State, manager: User) -> List<Unanswered> {
  proved require access.is_manager(manager)
  claim succeeds and every id: Text {
    (any listed in result { listed.id == id })
      == (db.briefings.row(id) is not none and not db.is_open(id) and db.has_unanswered(id))
  }

  closed_ids = access.briefing_ids(db, manager, is_open: false)
  closed_ids.map(id => unanswered_of(db, manager, id)).filter(listed => listed.count > 0)
}

fn unanswered_of(db: State, manager: User, id: Text) -> Unanswered {
  proved require access.is_manager(manager) and db.briefings.row(id) is not none
  claim succeeds and result.id == id and (result.count > 0) == db.has_unanswered(id)

  title = access.briefing(db, manager, id).wording.title
  Unanswered { id, title, count: questions.count(db, manager, id).unanswered }
}

pub data ClosedPage { briefings: List<Summary>, has_more: Bool }

const page_size = 12

// Pages are numbered from 1. Only the briefings on the page have their coverage worked out.
export query closed(user: User, db: State, page: Size) -> ClosedPage {
  claim if succeeds {
    every summary in result.briefings { summary.is_right(db, user) }
  }

  pages = access.briefing_ids(db, user, is_open: false).chunks(page_size).list()
  covers = coverage.of_briefings(db, user, pages.get(page - 1) else [])
  ClosedPage { briefings: summarize_all(db, user, covers), has_more: page < pages.size }
}

// privacy.stet has to look inside whatever reads questions, as this does, and can't follow a loop
// there. So a query calls this once, and leaves its other loops to helpers.
pub fn summarize_all(db: State, user: User, covers: [Coverage]) -> List<Summary> {
  proved require every cover in covers { cover.is_of(db) }
  claim every summary in result { summary.is_right(db, user) }
  claim result.size == covers.size
    and every i, cover in covers { result[i].id == cover.briefing_id }
  claim result.size == covers.size and every i, cover in covers {
    summarize(db, user, cover) returns _ and identical(result[i], summarize(db, user, cover))
  }

  covers.map(cover => summarize(db, user, cover))
}

pub fn summarize(db: State, user: User, cover: Coverage) -> Summary {
  proved require cover.is_of(db)
  claim result.id == cover.briefing_id and result.is_right(db, user)

  (id, briefing) = (cover.briefing_id, cover.briefing)
  audience = cover.audience(db)
  proof coverage.tally_is_right(db, id, audience, (person_id, _) => db.has_to_hear(id, person_id))
  proof coverage.standing_is_right(cover, db, user.id)
  Summary {
    id,
    title: briefing.wording.title,
    author: db.name_of(briefing.author_id),
    written_at: briefing.written_at,
    due: briefing.due,
    crews: db.chosen_crew_names(briefing.scope),
    is_closed: not db.is_open(id),
    tally: coverage.tally(audience),
    my_standing: cover.standing(user.id),
    is_for_other_crews: not briefing.scope.includes(db.people.get(user.id)?.crew_id),
    has_pending: db.is_open(id) and cover.heard_by(user.id).any((_, it) => it.is_waiting()),
    questions: questions.count(db, user, id),
  }
}

fn all_pending(db: State, user: User, covers: [Coverage]) -> List<Pending> {
  covers.flat_map(cover => pending_for(db, user, cover))
}

pub fn pending_for(db: State, user: User, cover: Coverage) -> List<Pending> {
  if not db.is_open(cover.briefing_id) { return [] }
  var pending = List<Pending>()
  for id, telling in cover.heard_by(user.id) {
    if not telling.is_waiting() { continue }
    pending.push(Pending {
      id,
      briefing_id: telling.briefing_id,
      title: cover.briefing.wording.title,
      teller: db.name_of(telling.teller_id),
      recorded_at: telling.recorded_at,
      step: [cover.step(user.id), cover.step_by_way_of(telling)].filter_map(it => it).min(),
    })
  }

  pending
}
