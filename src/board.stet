// The first screen: what's waiting for the user to confirm, and how far each briefing has got.
import time
import server/backend { User }
import ../share/steps { Standing, Step, Tally }
import ./access
import ./coverage
import ./coverage { Coverage }
import ./questions
import ./state { Briefing, State }

// A telling that the user has yet to confirm or deny. `step` is where confirming it would leave
// them, which is none if they'd still be uncovered.
pub data Pending {
  key id: Text,
  briefing_id: Text,
  title: Text,
  teller: Text,
  recorded_at: Moment,
  step: Step?,
}

pub data Summary {
  key id: Text,
  title: Text,
  author: Text,
  written_at: Moment,
  due: time.Date?,
  is_closed: Bool,
  tally: Tally,
  my_standing: Standing,
  questions: questions.Counts,
}

pub data Board { pending: List<Pending> = [], briefings: List<Summary> = [] }

export query show(user: User, db: State) -> Board {
  var board = Board {}
  for (id, briefing) in access.briefings(db, user, is_closed: false) {
    cover = coverage.of(db, id, briefing)
    board.pending.append(pending_for(db, user, briefing, cover))
    board.briefings.push(summarize(db, user, id, briefing, cover))
  }

  board
}

pub data ClosedPage { briefings: List<Summary>, has_more: Bool }

const page_size = 12

// Pages are numbered from 1. Only the briefings on the page have their coverage worked out.
export query closed(user: User, db: State, page: Size) -> ClosedPage {
  pages = access.briefings(db, user, is_closed: true).chunks(page_size).list()
  shown = pages.get(page - 1) else []
  briefings = shown.map(((id, briefing)) => {
    summarize(db, user, id, briefing, coverage.of(db, id, briefing))
  })

  ClosedPage { briefings, has_more: page < pages.size }
}

pub fn summarize(db: State, user: User, id: Str, briefing: Briefing, cover: Coverage) -> Summary {
  Summary {
    id,
    title: briefing.wording.title,
    author: db.name_of(briefing.author_id),
    written_at: briefing.written_at,
    due: briefing.due,
    is_closed: briefing.is_closed,
    tally: coverage.tally(cover.audience(db)),
    my_standing: cover.standing(user.id),
    questions: questions.count(db, user, id),
  }
}

pub fn pending_for(db: State, user: User, briefing: Briefing, cover: Coverage) -> List<Pending> {
  var pending = List<Pending>()
  for id, telling in cover.heard_by(user.id) {
    if briefing.is_closed or not telling.is_waiting() { continue }
    pending.push(Pending {
      id,
      briefing_id: telling.briefing_id,
      title: briefing.wording.title,
      teller: db.name_of(telling.teller_id),
      recorded_at: telling.recorded_at,
      step: [cover.step(user.id), cover.step_by_way_of(telling)].filter_map(it => it).min(),
    })
  }

  pending
}
