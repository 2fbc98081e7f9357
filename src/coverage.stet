// Where everyone stands with one briefing. Every screen gets its figures from here.
import unicode
import ../share/steps { Standing, Step, Tally, can_pass_on }
import ./chains { Telling, Tellings }
import ./state { Briefing, State }

pub type Coverage {
  author_id: Text,
  steps: Map<Text, Step>,
  heard: Map<Text, Tellings>,  // Each listener's tellings, apart from any that were canceled.
}

pub fn Coverage.new(author_id: Str, tellings: Tellings) -> Coverage {
  var heard = Map<Text, Tellings>()
  for id, telling in tellings {
    if telling.canceled is none {
      heard.get_or_insert(telling.listener_id, Map())[id] = telling
    }
  }

  Coverage { author_id, steps: chains.steps_from(tellings, author_id), heard }
}

pub fn of(db: State, briefing_id: Str, briefing: Briefing) -> Coverage {
  Coverage(briefing.author_id, db.tellings_of(briefing_id))
}

pub fn Coverage.step(self, person_id: Str) -> Step? { @steps.get(person_id) }

pub fn Coverage.heard_by(self, person_id: Str) -> Tellings { @heard.get(person_id) else Map() }

// The step that this telling gives its listener once it's confirmed, if that's near enough.
pub fn Coverage.step_by_way_of(self, telling: Telling) -> Step? {
  Step.of(try @step(telling.teller_id) + 1)
}

pub fn Coverage.standing(self, person_id: Str) -> Standing {
  claim result.step() == @steps.get(person_id)

  if @step(person_id) is some(step) { return :covered(step) }
  heard = @heard.get(person_id) else return :untold
  if heard.any((_, telling) => can_pass_on(@step(telling.teller_id))) { :waiting } else { :cut_off }
}

// A person, and where they stand.
pub data Colleague {
  key id: Text,
  name: Text,
  crew_id: Text?,
  is_foreman: Bool,
  has_left: Bool,
  standing: Standing,
}

// Everyone who has ever had an account, in order of name.
pub fn Coverage.everyone(self, db: State) -> List<Colleague> {
  colleagues = db.people.all().to_list().map(((id, person)) => Colleague {
    id,
    name: person.name,
    crew_id: person.crew_id,
    is_foreman: person.is_foreman,
    has_left: person.has_left,
    standing: @standing(id),
  })

  colleagues.sorted_by(colleague => unicode.lower(colleague.name))
}

// The people who have to hear the briefing, in order of name.
pub fn Coverage.audience(self, db: State) -> List<Colleague> {
  @everyone(db).filter(colleague => not colleague.has_left and colleague.id != @author_id)
}

pub fn tally(colleagues: [Colleague]) -> Tally { Tally(colleagues.map(it => it.standing)) }
