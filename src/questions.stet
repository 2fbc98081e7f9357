// Listeners' questions, and the managers' answers.
import calls { Edit }
import server/backend { Tx, User }
import server/private_rows { Private }
import ./access
import ./access { SharedAnswer }
import ./state { Question, State }

pub type Answer = state.Answer
pub type QuestionText = state.QuestionText

pub data Asked { key id: Text, asker: Text, text: Text, asked_at: Moment, answer: Answer? }

// `asked` has the user's own questions, or everyone's for a manager, with the unanswered first.
// `shared` has the other questions that a manager has shared.
pub data Questions { asked: List<Asked> = [], shared: List<SharedAnswer> = [], may_ask: Bool }

export query list(user: User, db: State, briefing_id: Text) -> Questions {
  _ = access.briefing(db, user, briefing_id)
  var questions = Questions { may_ask: access.asking_refusal(db, user, briefing_id) is none }
  for ((_, id), stored) in db.questions.all().under(briefing_id).to_list() {
    if access.question(user, stored) is some(Question { text, asked_at, answer }) {
      questions.asked.push(Asked { id, asker: db.name_of(stored.owner), text, asked_at, answer })
    } else if access.shared_answer(stored) is some(shared) {
      questions.shared.push(shared)
    }
  }

  questions.asked.sort_by(asked => asked.answer is not none)
  questions
}

// Counts the questions that the user may read in full.
pub data Counts { unanswered: Int, answered: Int }

pub fn count(db: State, user: User, briefing_id: Str) -> Counts {
  stored = db.questions.all().under(briefing_id).values()
  readable = stored.filter_map(it => access.question(user, it))
  Counts {
    unanswered: readable.count(question => question.answer is none),
    answered: readable.count(question => question.answer is not none),
  }
}

export mutation ask(
  user: User,
  edit db: State,
  edit tx: Tx,
  briefing_id: Text,
  text: QuestionText,
) {
  claim succeeds == ((old db).is_open(briefing_id) and (old db).is_listener(briefing_id, user.id))

  _ = access.briefing(db, user, briefing_id)
  if access.asking_refusal(db, user, briefing_id) is some(reason) { fail calls.forbidden(reason) }
  question = Question { text, asked_at: tx.now }
  db.questions.insert((briefing_id, tx.new_id()), Private(user.id, question))
}

// A manager can correct an answer later, or stop sharing it.
export mutation answer(
  user: User,
  edit db: State,
  briefing_id: Text,
  id: Text,
  change: Edit<Answer?>,
) -> Answer? {
  (asker_id, question) = access.question_to_answer(db, user, briefing_id, id)
  given = change.over(question.answer) else fail calls.invalid("Write an answer.")
  db.questions.put((briefing_id, id), Private(asker_id, Question { ..question, answer: given }))
  given
}
