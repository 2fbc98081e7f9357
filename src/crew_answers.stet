// The answers that a crew's page lists under a briefing, for the reader to pass on.
import server/backend { User }
import ./access
import ./access { InFull, Readable }
import ./state { State }

const most_listed = 5

pub data Answered { question: Text, answer: Text, is_from_crew: Bool }

// `more` counts the answers that the reader may read and that didn't fit.
pub data CrewAnswers { listed: List<Answered>, more: Int }

// This crew's questions come first, and each group stays in the order that it was asked.
pub fn of_briefing(db: State, user: User, briefing_id: Str, crew_id: Str) -> CrewAnswers {
  answered = access.questions(db, user, briefing_id).filter_map(it => answered_of(db, crew_id, it))
  ordered = answered.filter(it => it.is_from_crew) + answered.filter(it => not it.is_from_crew)
  size = min(ordered.size, most_listed)
  CrewAnswers { listed: ordered[..size], more: ordered.size - size }
}

fn answered_of(db: State, crew_id: Str, readable: Readable) -> Answered? {
  if readable.in_full is some(InFull { asker_id, question }) {
    return Answered {
      question: question.text,
      answer: try question.answer?.text,
      is_from_crew: db.people.get(asker_id)?.crew_id == crew_id,
    }
  }

  // The reader may not know who asked this, and on a small crew the mark would tell them.
  shared = try readable.shared
  Answered { question: shared.question, answer: shared.answer, is_from_crew: false }
}
