// The answers that a crew's page lists under a briefing, for the reader to pass on.
import server/backend { User }
import ./access
import ./access { InFull, Readable }
import ./state { State }

const most_listed = 5

pub data Answered { question: Text, answer: Text, is_from_crew: Bool, is_private: Bool }

// `more` counts the answers that the reader may read and that didn't fit.
pub data CrewAnswers { listed: List<Answered>, more: Int }

// `ids` has just the answered questions that the user may read. Ids sort in the order of asking.
pub spec fn CrewAnswers.are_right(
  self,
  db: State,
  user: User,
  briefing_id: Str,
  crew_id: Str,
) -> Bool {
  any ids: List<Text> {
    (every id: Text {
      ids.has(id) == (db.answered_words(briefing_id, id, user) is not none)
    })
      and ids.strictly_sorted((a, b) => a < b)
      and @are_first_five(ids.map(id => as_saved(db, user, briefing_id, crew_id, id)))
  }
}

spec fn CrewAnswers.are_first_five(self, all: [Answered]) -> Bool {
  ordered = all.filter(it => it.is_from_crew) + all.filter(it => not it.is_from_crew)
  @listed == ordered[..min(ordered.size, 5)] and @listed.size + @more == all.size
}

spec fn as_saved(db: State, user: User, briefing_id: Str, crew_id: Str, id: Str) -> Answered {
  (question, answer) = db.answered_words(briefing_id, id, user) else ("", "")
  is_from_crew = db.known_asker(briefing_id, id, user) is some(asker_id)
    and db.people.row(asker_id)?.crew_id == crew_id
  Answered { question, answer, is_from_crew, is_private: not db.is_shared(briefing_id, id) }
}

pub fn of_briefing(db: State, user: User, briefing_id: Str, crew_id: Str) -> CrewAnswers {
  claim result.are_right(db, user, briefing_id, crew_id)

  on_crew = Set.of(db.people.all_with_key(it => it.crew, crew_id).keys())
  readable = access.questions(db, user, briefing_id)
  answered = readable.filter_map(it => answered_of(it, on_crew))

  // These are the `ids` that the claim asks for.
  spec ids = readable.filter(it => answered_of(it, on_crew) is not none).map(it => it.id)
  prove every id: Text { on_crew.has(id) == (db.people.row(id)?.crew_id == crew_id) }
  prove every id: Text {
    ids.has(id) == (db.answered_words(briefing_id, id, user) is not none)
  }

  prove ids.strictly_sorted((a, b) => a < b)
  prove every it in readable {
    if answered_of(it, on_crew) is some(listed) {
      identical(listed, as_saved(db, user, briefing_id, crew_id, it.id))
    }
  }

  prove identical(answered, ids.map(id => as_saved(db, user, briefing_id, crew_id, id)))
  shortlist(answered)
}

// This crew's questions come first, and each group keeps its order.
fn shortlist(answered: [Answered]) -> CrewAnswers {
  claim result.are_first_five(answered)

  ordered = answered.filter(it => it.is_from_crew) + answered.filter(it => not it.is_from_crew)
  prove ordered.size == answered.size
  size = min(ordered.size, most_listed)
  CrewAnswers { listed: ordered[..size], more: ordered.size - size }
}

fn answered_of(readable: Readable, on_crew: Set<Text>) -> Answered? {
  if readable.in_full is some(InFull { asker_id, question }) {
    answer = try question.answer
    return Answered {
      question: question.text,
      answer: answer.text,
      is_from_crew: on_crew.has(asker_id),
      is_private: not answer.is_shared,
    }
  }

  // The reader may not know who asked this, and on a small crew the mark would tell them.
  shared = try readable.shared
  Answered {
    question: shared.question,
    answer: shared.answer,
    is_from_crew: false,
    is_private: false,
  }
}
