// Who may see and do what. Queries and mutations get their rows from these functions, and don't
// test the user themselves. An export that takes `Staff` is for safety managers alone.
import calls
import server/backend { User }
import server/private_rows { Private }
import ../share/steps { can_pass_on }
import ./chains { Telling }
import ./roles
import ./state { Briefing, Question, State }

pub fn is_manager(user: User) -> Bool {
  claim result == (user.role >= roles.Role.manager.rank())

  roles.with_rank(user.role) is :manager
}

// ## Crews

pub fn crew_led_by(db: State, user: User) -> Text? {
  person = try db.people.get(user.id)
  if person.is_foreman { person.crew_id } else { none }
}

pub fn may_see_crew(db: State, user: User, crew_id: Str) -> Bool {
  is_manager(user) or crew_led_by(db, user) == crew_id
}

pub fn crew(db: State, user: User, id: Str) -> state.Crew {
  if not may_see_crew(db, user, id) {
    fail calls.forbidden("Only this crew's foreman and the safety managers can open its page.")
  }

  db.crews.get(id) else fail calls.not_found("There's no such crew.")
}

// ## Briefings

// Safety information is never kept from anyone in the firm. The newest comes first.
pub fn briefing_ids(db: State, _user: User, is_open: Bool) -> List<Text> {
  db.briefings.all().reversed().keys().filter(id => db.is_open(id) == is_open)
}

pub fn check_may_download(user: User) {
  if not is_manager(user) {
    fail calls.forbidden("Only a safety manager can download the sheet.")
  }
}

const closed = "This briefing has been closed."

pub fn check_open(db: State, briefing_id: Str) {
  if not db.is_open(briefing_id) { fail calls.invalid(closed) }
}

pub fn briefing(db: State, _user: User, id: Str) -> Briefing {
  db.briefings.get(id) else fail calls.not_found("There's no such briefing.")
}

// Returns the briefing if the user may pass it on.
pub fn briefing_to_tell(db: State, user: User, id: Str) -> Briefing {
  claim succeeds == (db.is_open(id) and db.has_chain(id, user.id, 2))

  found = briefing(db, user, id)
  check_open(db, id)
  step = db.step_of(id, user.id)
  if can_pass_on(step) { return found }

  fail calls.forbidden(
    if step is none {
      "You can't pass this briefing on, since you aren't covered for it yourself."
    } else {
      "You're three steps from the manager, so anyone you told would be too far away."
    }
  )
}

// ## Tellings

// Who told whom is no secret within the firm.
pub fn tellings(db: State, user: User, briefing_id: Str) -> chains.Tellings {
  _ = briefing(db, user, briefing_id)
  db.tellings_of(briefing_id)
}

pub type TellingAction = confirm_or_deny | cancel

type Part = listener | teller | bystander

// The first row that matches wins.
table telling_rules(action: TellingAction, part: Part, is_manager: Bool) -> Str? {
  _                | :listener | _    => none
  :confirm_or_deny | _         | _    => "Only the listener can say whether they heard it."
  :cancel          | :teller   | _    => none
  :cancel          | _         | true => none
  :cancel          | _         | _    => "Only its teller, its listener or a safety manager can cancel it."
}

// Returns why the user may not do this, or none if they may. Screens ask this too, so that they
// offer only what the server would allow.
pub fn telling_refusal(user: User, saved: Telling, action: TellingAction) -> Str? {
  claim if action is :confirm_or_deny { (result is none) == (saved.listener_id == user.id) }

  part: Part = if saved.listener_id == user.id {
    :listener
  } else if saved.teller_id == user.id {
    :teller
  } else {
    :bystander
  }

  telling_rules(action, part, is_manager(user))
}

pub fn telling(db: State, user: User, id: Str, action: TellingAction) -> Telling {
  saved = db.tellings.get(id) else fail calls.not_found("There's no such telling.")
  if telling_refusal(user, saved, action) is some(reason) { fail calls.forbidden(reason) }
  saved
}

// ## Questions

// Returns why the user may not ask about this briefing, or none if they may.
pub fn asking_refusal(db: State, user: User, briefing_id: Str) -> Str? {
  if not db.is_open(briefing_id) { return closed }
  if db.is_listener(briefing_id, user.id) { none } else { "You can ask once someone has told you." }
}

// Returns none unless the user asked it, or is a manager.
fn question(user: User, stored: Private<Question>) -> Question? {
  claim (result is not none) == (stored.owner == user.id or user.role >= roles.Role.manager.rank())

  stored.read(private_rows.read_as(if is_manager(user) { stored.owner } else { user.id }))
}

// Returns the question and the id of its asker.
pub fn question_to_answer(db: State, user: User, briefing_id: Str, id: Str) -> (Text, Question) {
  claim succeeds == (is_manager(user) and db.question_row(briefing_id, id) is not none)

  if not is_manager(user) {
    fail calls.forbidden("Only a safety manager can answer a question.")
  }

  stored = db.question(briefing_id, id) else fail calls.not_found("There's no such question.")
  (stored.owner, question(user, stored) else panic("a manager can read every question"))
}

// The part of a question that everyone may see, once a manager has shared it.
pub data SharedAnswer { question: Text, answer: Text }

fn shared_answer(stored: Private<Question>) -> SharedAnswer? {
  claim (result is not none)
    == (stored.read(private_rows.read_as(stored.owner))?.answer?.is_shared == true)

  asked = try stored.read(private_rows.read_as(stored.owner))
  answer = try asked.answer
  if answer.is_shared { SharedAnswer { question: asked.text, answer: answer.text } } else { none }
}

pub data InFull { asker_id: Text, question: Question }

// As much of a question as the user may know.
pub data Readable { id: Text, in_full: InFull?, shared: SharedAnswer? }

pub fn readable(user: User, id: Text, stored: Private<Question>) -> Readable? {
  in_full = question(user, stored).map(question => InFull { asker_id: stored.owner, question })
  shared = shared_answer(stored)
  if in_full is none and shared is none { none } else { Readable { id, in_full, shared } }
}

// Every query gets its questions from here. They're in the order that they were asked.
pub fn questions(db: State, user: User, briefing_id: Str) -> List<Readable> {
  claim are_readable(db, user, briefing_id, result)

  db.questions_about(briefing_id).filter_map(((id, stored)) => readable(user, id, stored))
}

pub spec fn are_readable(db: State, user: User, briefing_id: Str, listed: [Readable]) -> Bool {
  every it in listed {
    db.question_row(briefing_id, it.id) is some(stored)
      and identical(readable(user, it.id, stored), some(it))
  }
    and every id: Text {
      if db.question_row(briefing_id, id) is some(stored)
          and readable(user, id, stored) is not none {
        any it in listed { it.id == id }
      }
    }
    and listed.strictly_sorted((a, b) => a.id < b.id)
}
