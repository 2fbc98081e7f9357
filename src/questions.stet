// Listeners' questions, and the managers' answers.
import calls { Edit }
import server/backend { Tx, User }
import ./access
import ./access { InFull, SharedAnswer }
import ./state { Question, State }

pub type Answer = state.Answer
pub type QuestionText = state.QuestionText

pub data Asked { key id: Text, asker: Text, text: Text, asked_at: Moment, answer: Answer? }

// `asked` has the user's own questions, or everyone's for a manager, with the unanswered first.
// `shared` has the other questions that a manager has shared.
pub data Questions { asked: List<Asked>, shared: List<SharedAnswer>, may_ask: Bool }

export query list(user: User, db: State, briefing_id: Text) -> Questions {
  _ = access.briefing(db, user, briefing_id)
  readable = access.questions(db, user, briefing_id)
  Questions {
    asked: readable.filter_map(it => asked_of(db, it)).sorted_by(asked => asked.answer is not none),
    shared: readable.filter(it => it.in_full is none).filter_map(it => it.shared),
    may_ask: access.asking_refusal(db, user, briefing_id) is none,
  }
}

fn asked_of(db: State, readable: access.Readable) -> Asked? {
  InFull { asker_id, question: Question { text, asked_at, answer } } = try readable.in_full
  Asked { id: readable.id, asker: db.name_of(asker_id), text, asked_at, answer }
}

// Counts the questions that the user may read in full.
pub data Counts { unanswered: Int, answered: Int }

pub fn count(db: State, user: User, briefing_id: Str) -> Counts {
  claim if access.is_manager(user) { (result.unanswered > 0) == db.has_unanswered(briefing_id) }

  readable = access.questions(db, user, briefing_id)
  Counts {
    unanswered: readable.count(it => it.in_full is some(full) and full.question.answer is none),
    answered: readable.count(it => it.in_full is some(full) and full.question.answer is not none),
  }
}

export mutation ask(
  user: User,
  edit db: State,
  edit tx: Tx,
  briefing_id: Text,
  text: QuestionText,
) {
  claim succeeds == ((old db).is_open(briefing_id) and (old db).is_listener(briefing_id, user.id))
  claim if succeeds {
    any id: Text {
      (old db).question_row(briefing_id, id) is none
        and db.question_row(briefing_id, id)?.owner == user.id
    }
  }

  // Nothing of it is copied to another table, where privacy.stet wouldn't look for it.
  claim (old db).differs_only_in_questions(db)

  _ = access.briefing(db, user, briefing_id)
  if access.asking_refusal(db, user, briefing_id) is some(reason) { fail calls.forbidden(reason) }
  question = Question { text, asked_at: tx.now }
  db.add_question(briefing_id, tx.new_id(), user.id, question)
}

// A manager can correct an answer later, or stop sharing it.
export mutation answer(
  user: User,
  edit db: State,
  briefing_id: Text,
  id: Text,
  change: Edit<Answer?>,
) -> Answer? {
  claim (old db).differs_only_in_questions(db)

  (asker_id, question) = access.question_to_answer(db, user, briefing_id, id)
  given = change.over(question.answer) else fail calls.invalid("Write an answer.")
  db.save_question(briefing_id, id, asker_id, Question { ..question, answer: given })
  given
}
