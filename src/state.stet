// What the server saves. rules.stet has the rules that every change to it has to follow.
part meaning
part rules

import time
import unicode
import server/backend { User }
import server/members
import server/private_rows { Private }
import server/saved_state
import server/store
import ../share/steps { Standing, Step, can_pass_on }
import ./chains { Telling, Tellings }
import ./roles { Role }

// A form shows the message that follows each `where`.
pub type UserName = Text
  where not it.is_blank() and it.char_count() <= 100, "Enter a name of up to 100 characters."

pub type CrewName = Text
  where not it.is_blank() and it.char_count() <= 60, "Enter a name of up to 60 characters."

pub type Site = Text where it.char_count() <= 100, "Keep the site to 100 characters."

pub type Title = Text
  where not it.is_blank() and it.char_count() <= 100, "Enter a title of up to 100 characters."

pub type Script = Text
  where not it.is_blank() and it.char_count() <= 3_000,
    "Write what to say, in up to 3,000 characters."

pub type QuestionText = Text
  where not it.is_blank() and it.char_count() <= 500, "Ask in up to 500 characters."

pub type AnswerText = Text
  where not it.is_blank() and it.char_count() <= 1_000, "Answer in up to 1,000 characters."

pub data Crew { name: CrewName, site: Site }

// Someone who has left keeps their row, since tellings refer to it.
pub data Person {
  name: UserName,
  crew_id: Text? = none,
  is_foreman: Bool = false,
  has_left: Bool = false,
} where crew_id is not none or not is_foreman, crew_id is none or not has_left

pub data PersonIndexes { crew: store.Index<Text> }

pub PersonIndexes is store.Indexes<Text, Person> {
  fn add_keys(edit self, _id: Text, person: Person) {
    if person.crew_id is some(crew_id) { @crew.add(crew_id) }
  }
}

// What a teller says aloud. Each line of the script is one point.
pub data Wording { title: Title, script: Script }

// Whom a briefing is for. The crews are given by id, and some may have been removed since.
pub type Scope = whole_firm | crews(Set<Text>)

// Only the whole firm includes the people who are on no crew.
pub fn Scope.includes(self, crew_id: Text?) -> Bool {
  :crews(chosen) = self else return true
  crew_id is some(id) and chosen.has(id)
}

// It's for everyone that `earlier` is for, whichever crews they move to.
pub fn Scope.keeps_all_of(self, earlier: Scope) -> Bool {
  claim result
    == ((@includes(none) or not earlier.includes(none))
      and every id: Text { @includes(id) or not earlier.includes(id) })

  :crews(chosen) = self else return true
  earlier is :crews(ids) and ids.all(id => chosen.has(id))
}

// Every chain for a briefing begins at the manager who wrote it.
pub data Briefing {
  author_id: Text,
  written_at: Moment,
  wording: Wording,
  due: time.Date? = none,
  scope: Scope = :whole_firm,
}

// Where someone was when a briefing was closed, which may have been on no crew.
pub data Posting { crew_id: Text? }

// Who had to hear a briefing when it was closed, and where each was. Its figures then hold as
// people come, go and move. Earlier releases saved no postings.
pub data Closing { audience: Set<Text>, postings: Map<Text, Posting> = Map() }

// `pair` is the briefing, the teller and the listener. Only one telling that stands can have each.
pub data TellingIndexes {
  briefing: store.Index<Text>,
  pair: store.Index<(Text, Text, Text)>,
  listener: store.Index<(Text, Text)>,
}

pub TellingIndexes is store.Indexes<Text, Telling> {
  fn add_keys(edit self, _id: Text, telling: Telling) {
    @briefing.add(telling.briefing_id)
    if telling.canceled is none {
      @listener.add((telling.briefing_id, telling.listener_id))
      @pair.add_unique((telling.briefing_id, telling.teller_id, telling.listener_id))
    }
  }
}

pub data Answer { text: AnswerText, is_shared: Bool }
pub data Question { text: QuestionText, asked_at: Moment, answer: Answer? = none }

pub type State {
  pub crews: store.Table<Text, Crew> = store.Table(),
  pub removed_crews: store.Table<Text, Crew> = store.Table(),  // Briefings may still name these.
  pub people: store.Table<Text, Person, store.InMemory, PersonIndexes> = store.Table(),
  pub briefings: store.Table<Text, Briefing> = store.Table(),
  pub closings: store.Table<Text, Closing> = store.Table(),  // by briefing
  pub tellings: store.Table<Text, Telling, store.InMemory, TellingIndexes> = store.Table(),

  // By briefing and id. Each belongs to its asker. Any code could read a row's owner, so the table
  // is private too, and main.stet says who may call the functions that read it.
  questions: store.Table<(Text, Text), Private<Question>> = store.Table(),
}

pub State is store.Tables

pub fn State.crews_by_name(self) -> List<(Text, Crew)> {
  @crews.all().to_list().sorted_by(((_, crew)) => unicode.lower(crew.name))
}

// Every crew that there has ever been, in order of name.
pub fn State.all_crew_ids(self) -> List<Text> {
  crews = @crews.all().to_list() + @removed_crews.all().to_list()
  crews.sorted_by(((_, crew)) => unicode.lower(crew.name)).map(((id, _)) => id)
}

pub const no_crew = "No crew"

pub fn State.crew_name(self, crew_id: Text?) -> Text {
  claim @is_crew_called(crew_id, result)

  id = crew_id else return no_crew
  if @crews.get(id) is some(crew) { return crew.name }
  removed = @removed_crews.get(id) else panic("a removed crew keeps its name")
  "{removed.name} (removed)"
}

// They're in order of name. The whole firm has none.
pub fn State.chosen_crew_names(self, scope: Scope) -> List<Text>? {
  :crews(chosen) = scope else return none
  @all_crew_ids().filter(id => chosen.has(id)).map(id => @crew_name(id))
}

pub fn State.crew_size(self, crew_id: Str) -> Int { @people.count_by(it => it.crew, crew_id) }

pub fn State.name_of(self, person_id: Str) -> Text {
  claim @people.row(person_id)?.name == result

  @people.get(person_id)?.name else panic("everyone who has had an account has a row")
}

// The name under which its listener confirmed a telling, if that isn't their name today.
pub fn State.former_name(self, telling: Telling) -> Text? {
  kept = try telling.confirmed_as
  if kept == @name_of(telling.listener_id) { none } else { kept }
}

// They're in the order that they were recorded.
pub fn State.tellings_of(self, briefing_id: Str) -> Tellings {
  claim every id: Text {
    result.get(id)
      == if @tellings.row(id)?.briefing_id == briefing_id { @tellings.row(id) } else { none }
  }

  @tellings.all_with_key(it => it.briefing, briefing_id).to_map()
}

// ## Questions

pub spec fn State.question_row(self, briefing_id: Str, id: Str) -> Private<Question>? {
  @questions.row((briefing_id, id))
}

pub spec fn State.differs_only_in_questions(self, other: State) -> Bool {
  identical(other, State { ..self, questions: other.questions })
}

// They're in the order that they were asked, each with its id.
pub fn State.questions_about(self, briefing_id: Str) -> List<(Text, Private<Question>)> {
  claim every (id, stored) in result { identical(@question_row(briefing_id, id), some(stored)) }
  claim every id: Text {
    @question_row(briefing_id, id) is none or any row in result { row.0 == id }
  }

  claim result.strictly_sorted((a, b) => a.0 < b.0)

  @questions.all().under(briefing_id).to_list().map((((_, id), stored)) => (id, stored))
}

pub fn State.question(self, briefing_id: Str, id: Str) -> Private<Question>? {
  @questions.get((briefing_id, id))
}

pub fn State.add_question(edit self, briefing_id: Str, id: Str, asker_id: Str, question: Question) {
  @questions.insert((briefing_id, id), Private(asker_id, question))
}

pub fn State.save_question(
  edit self,
  briefing_id: Str,
  id: Str,
  asker_id: Str,
  question: Question,
) {
  @questions.put((briefing_id, id), Private(asker_id, question))
}

// ## Lookups
// The rules and the mutations both call these, so a slip in one would change both. Their claims say
// what each means in terms of the rows, without the indexes.

// A canceled telling counts here, since the record still refers to the words.
pub fn State.has_any_tellings(self, briefing_id: Str) -> Bool {
  claim result == any id: Text { @tellings.row(id)?.briefing_id == briefing_id }

  @tellings.count_by(it => it.briefing, briefing_id) > 0
}

pub fn State.is_open(self, briefing_id: Str) -> Bool {
  claim result == (@briefings.row(briefing_id) is not none and @closings.row(briefing_id) is none)

  @briefings.has(briefing_id) and not @closings.has(briefing_id)
}

pub fn State.has_telling_between(self, briefing_id: Str, teller_id: Str, listener_id: Str) -> Bool {
  claim result == @has_telling(briefing_id, teller_id, listener_id)

  @tellings.count_by(it => it.pair, (briefing_id, teller_id, listener_id)) > 0
}

pub fn State.is_listener(self, briefing_id: Str, person_id: Str) -> Bool {
  claim result == any id: Text { @uncanceled(briefing_id, id)?.listener_id == person_id }

  @tellings.count_by(it => it.listener, (briefing_id, person_id)) > 0
}

// Returns none if they aren't covered.
pub fn State.step_of(self, briefing_id: Str, person_id: Str) -> Step? {
  claim result == @distance(briefing_id, person_id)

  @steps_of(briefing_id).get(person_id)
}

// Returns the step of everyone who is covered.
pub fn State.steps_of(self, briefing_id: Str) -> Map<Text, Step> {
  claim every person_id: Text { result.get(person_id) == @distance(briefing_id, person_id) }

  briefing = @briefings.get(briefing_id) else return Map()
  tellings = @tellings_of(briefing_id)
  steps = chains.steps_from(tellings, briefing.author_id)
  prove every person_id: Text { steps.get(person_id) == @distance(briefing_id, person_id) } by {
    chains_agree(self, briefing_id, tellings, briefing.author_id, person_id, 0, none)
    chains_agree(self, briefing_id, tellings, briefing.author_id, person_id, 1, none)
    chains_agree(self, briefing_id, tellings, briefing.author_id, person_id, 2, none)
    chains_agree(self, briefing_id, tellings, briefing.author_id, person_id, 3, none)
  }

  steps
}

// Returns who is covered now, and wouldn't be if this telling of the briefing were canceled.
pub fn State.relying_on(self, briefing_id: Str, id: Str) -> List<Text> {
  claim every person_id: Text {
    result.has(person_id) == @relies_on(briefing_id, person_id, id)
  }

  briefing = @briefings.get(briefing_id) else return []
  tellings = @tellings_of(briefing_id)
  relying = chains.relying_on(tellings, briefing.author_id, id)
  prove every person_id: Text {
    relying.has(person_id) == @relies_on(briefing_id, person_id, id)
  } by {
    chains_agree(self, briefing_id, tellings, briefing.author_id, person_id, 3, none)
    chains_agree(
      self,
      briefing_id,
      chains.without(tellings, id),
      briefing.author_id,
      person_id,
      3,
      id,
    )
  }

  relying
}

pub const database = saved_state.Database<State>.new()

// Users sign in with an email address that they've shown is theirs. Their session is in a cookie.
pub const store_options: saved_state.Options = saved_state.Options {
  members: members.Options {
    token_transport: :cookie,
    names: :confirmed_emails,
    top_role: Role.manager.rank(),  // This lets a manager who leaves be removed by another.
  },
}
