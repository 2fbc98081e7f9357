// Proves that no reply gives away a private question, or who asked a shared one. Nothing calls this
// code. Each public function calls an export on two states, and claims that it answers alike.
// Add one for each new export that a worker may call.
import calls { Edit }
import server/backend { Tx, User }
import server/private_rows { Private }
import ./access
import ./account
import ./board
import ./coverage { Coverage }
import ./crew_cover
import ./network
import ./questions
import ./reading
import ./roles { Role }
import ./sign_off
import ./state { Answer, Question, QuestionText, State }
import ./tellings

// The user isn't a manager, and the states differ only in other people's questions: who asked them,
// and, unless they're shared, what they say, how they were answered and whether they exist at all.
// This doesn't call access.stet, or a mistake there would change the rule along with the code.
spec fn should_look_alike(one: State, other: State, user: User) -> Bool {
  user.role < Role.manager.rank()
    and one.differs_only_in_questions(other)
    and every briefing_id: Text {
      every id: Text {
        (a, b) = (one.question_row(briefing_id, id), other.question_row(briefing_id, id))
        identical(a, b)
          or (a?.owner != user.id and b?.owner != user.id and shared_words(a) == shared_words(b))
      }
    }
}

spec fn shared_words(row: Private<Question>?) -> (Text, Text)? {
  stored = try row
  question = try stored.read(private_rows.read_as(stored.owner))
  answer = try question.answer
  if answer.is_shared { (question.text, answer.text) } else { none }
}

type Outcome<T, E> = replied(T) | refused(E)

fn outcome<T, E>(call: fn() -> T fails E) -> Outcome<T, E> {
  :replied(call() catch failure { return :refused(failure) })
}

// A refusal could give a secret away too, so those are compared as well.
fn replies_alike<T, E>(one: State, other: State, query: fn(State) -> T fails E) -> ProofOnly<Bool> {
  (first, second) = (outcome(() => query(one)), outcome(() => query(other)))
  proof_only(identical(first, second))
}

// ## The queries that read questions

pub fn question_list(one: State, other: State, user: User, id: Text) -> ProofOnly<Bool>
    fails nothing {
  proved require should_look_alike(one, other, user)
  claim result

  proof same_questions(one, other, user, id)
  replies_alike(one, other, db => questions.list(user, db, id))
}

pub fn briefing(one: State, other: State, user: User, id: Text) -> ProofOnly<Bool> fails nothing {
  proved require should_look_alike(one, other, user)
  claim result

  proof same_questions(one, other, user, id)
  replies_alike(one, other, db => reading.briefing(user, db, id))
}

pub fn talk(one: State, other: State, user: User, id: Text) -> ProofOnly<Bool> fails nothing {
  proved require should_look_alike(one, other, user)
  claim result

  proof same_questions(one, other, user, id)
  replies_alike(one, other, db => reading.talk(user, db, id))
}

pub fn open_board(one: State, other: State, user: User) -> ProofOnly<Bool> fails nothing {
  proved require should_look_alike(one, other, user)
  claim result

  proof same_summaries(one, other, user)
  replies_alike(one, other, db => board.show(user, db))
}

pub fn closed_board(one: State, other: State, user: User, page: Size) -> ProofOnly<Bool>
    fails nothing {
  proved require should_look_alike(one, other, user)
  claim result

  proof same_summaries(one, other, user)
  replies_alike(one, other, db => board.closed(user, db, page))
}

pub fn crew(one: State, other: State, user: User, id: Text) -> ProofOnly<Bool> fails nothing {
  proved require should_look_alike(one, other, user)
  claim result

  proof same_crew_briefings(one, other, user, id)
  replies_alike(one, other, db => crew_cover.show(user, db, id))
}

// ## The queries that don't

pub type Query = me | overview | network(id: Text) | sheet(id: Text) | impact(id: Text)

pub fn other_queries(one: State, other: State, user: User, query: Query) -> ProofOnly<Bool>
    fails nothing {
  proved require should_look_alike(one, other, user)
  claim result

  match query {
    :me => replies_alike(one, other, db => account.me(user, db))
    :overview => replies_alike(one, other, db => crew_cover.overview(user, db))
    :network(id) => replies_alike(one, other, db => network.of_briefing(user, db, id))
    :sheet(id) => replies_alike(one, other, db => sign_off.sheet(user, db, id))
    :impact(id) => replies_alike(one, other, db => tellings.impact(user, db, id))
  }
}

// ## The mutations that touch questions

pub fn asking(
  edit one: State,
  edit other: State,
  user: User,
  edit tx: Tx,
  id: Text,
  text: QuestionText,
) -> ProofOnly<Bool> fails nothing {
  proved require should_look_alike(one, other, user)
  claim result

  first = outcome(() => questions.ask(user, edit one, edit tx, id, text))
  second = outcome(() => questions.ask(user, edit other, edit tx, id, text))
  proof_only(identical(first, second))
}

pub fn answering(
  edit one: State,
  edit other: State,
  user: User,
  briefing_id: Text,
  id: Text,
  change: Edit<Answer?>,
) -> ProofOnly<Bool> fails nothing {
  proved require should_look_alike(one, other, user)
  claim result

  first = outcome(() => questions.answer(user, edit one, briefing_id, id, change))
  second = outcome(() => questions.answer(user, edit other, briefing_id, id, change))
  proof_only(identical(first, second))
}

// ## Lemmas

proof fn same_questions(one: State, other: State, user: User, briefing_id: Str) {
  require should_look_alike(one, other, user)
  claim if access.questions(one, user, briefing_id) returns a
      and access.questions(other, user, briefing_id) returns b {
    identical(a, b)
  }

  if access.questions(one, user, briefing_id) returns a
      and access.questions(other, user, briefing_id) returns b {
    same_members_sorted(a, b, (x, y) => x.id < y.id)
  }
}

proof fn same_summary(one: State, other: State, user: User, cover: Coverage) {
  require should_look_alike(one, other, user) and cover.is_of(one) and cover.is_of(other)
  claim if board.summarize(one, user, cover) returns a
      and board.summarize(other, user, cover) returns b {
    identical(a, b)
  }

  same_questions(one, other, user, cover.briefing_id)
}

proof fn same_summaries(one: State, other: State, user: User) {
  require should_look_alike(one, other, user)
  claim every covers: List<Coverage> {
    if every cover in covers { cover.is_of(one) and cover.is_of(other) }
        and board.summarize_all(one, user, covers) returns a
        and board.summarize_all(other, user, covers) returns b {
      identical(a, b)
    }
  } by {
    if every cover in covers { cover.is_of(one) and cover.is_of(other) }
        and board.summarize_all(one, user, covers) returns a
        and board.summarize_all(other, user, covers) returns b {
      prove every i in 0..covers.size { identical(a[i], b[i]) } by {
        same_summary(one, other, user, covers[i])
      }
    }
  }
}

proof fn same_crew_briefing(one: State, other: State, user: User, crew_id: Str, cover: Coverage) {
  require should_look_alike(one, other, user) and cover.is_of(one) and cover.is_of(other)
  require one.is_open(cover.briefing_id)
  claim if crew_cover.crew_briefing(one, user, crew_id, cover) returns a
      and crew_cover.crew_briefing(other, user, crew_id, cover) returns b {
    identical(a, b)
  }

  same_questions(one, other, user, cover.briefing_id)
}

proof fn same_crew_briefings(one: State, other: State, user: User, crew_id: Str) {
  require should_look_alike(one, other, user)
  claim every covers: List<Coverage> {
    if every cover in covers {
      cover.is_of(one) and cover.is_of(other) and one.is_open(cover.briefing_id)
    }
        and crew_cover.crew_briefings(one, user, crew_id, covers) returns a
        and crew_cover.crew_briefings(other, user, crew_id, covers) returns b {
      identical(a, b)
    }
  } by {
    if every cover in covers {
      cover.is_of(one) and cover.is_of(other) and one.is_open(cover.briefing_id)
    }
        and crew_cover.crew_briefings(one, user, crew_id, covers) returns a
        and crew_cover.crew_briefings(other, user, crew_id, covers) returns b {
      prove every i in 0..covers.size { identical(a[i], b[i]) } by {
        same_crew_briefing(one, other, user, crew_id, covers[i])
      }
    }
  }
}
