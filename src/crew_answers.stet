// The answers that a crew's page lists under a briefing, for the reader to pass on.
import server/backend { User }
import ./access
import ./access { Readable }
import ./state { State }

pub data Answered { question: Text, answer: Text }

pub fn of_briefing(db: State, user: User, briefing_id: Str) -> List<Answered> {
  access.questions(db, user, briefing_id).filter_map(answered_of)
}

fn answered_of(readable: Readable) -> Answered? {
  if readable.in_full is some(full) {
    return Answered { question: full.question.text, answer: try full.question.answer?.text }
  }

  shared = try readable.shared
  Answered { question: shared.question, answer: shared.answer }
}
