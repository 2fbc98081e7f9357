// Where everyone stands with one briefing. Every screen gets its figures from here.
part coverage_lemmas

import unicode
import server/backend { User }
import ../share/steps { Standing, Step, Tally, can_pass_on, max_steps }
import ./access
import ./chains { Telling, Tellings }
import ./state { Briefing, Posting, State }

pub type Coverage {
  pub readonly briefing_id: Text,
  pub readonly briefing: Briefing,
  audience_ids: Set<Text>,
  postings: Map<Text, Posting>,  // It's empty while the briefing is open.
  steps: Map<Text, Step>,
  heard: Map<Text, Tellings>,  // Each listener's tellings, apart from any that were canceled.
}

// It's right about its briefing, going by the saved rows.
pub spec fn Coverage.is_of(self, db: State) -> Bool {
  db.briefings.row(@briefing_id) == @briefing
    and every id: Text { @audience_ids.has(id) == db.has_to_hear(@briefing_id, id) }
    and every id: Text {
      @postings.get(id) == db.closings.row(@briefing_id)?.postings.get(id)
    }
    and every id: Text { @steps.get(id) == db.distance(@briefing_id, id) }
    and is_by_listener(@heard, id => db.uncanceled(@briefing_id, id))
}

// Each of these tellings is under its listener, and there's nothing else.
spec fn is_by_listener(heard: Map<Text, Tellings>, telling_with: fn(Text) -> Telling?) -> Bool {
  every listener_id, tellings in heard {
    not tellings.is_empty() and every id, telling in tellings {
      telling_with(id) == telling and telling.listener_id == listener_id
    }
  }
    and every id: Text {
      if telling_with(id) is some(telling) { heard.get(telling.listener_id)?.get(id) == telling }
    }
}

pub fn Coverage.new(db: State, user: User, briefing_id: Str) -> Coverage {
  claim succeeds == (db.briefings.row(briefing_id) is not none)
  claim if succeeds { result.briefing_id == briefing_id and result.is_of(db) }

  Coverage {
    briefing_id,
    briefing: access.briefing(db, user, briefing_id),
    audience_ids: audience_of(db, briefing_id),
    postings: db.closings.get(briefing_id)?.postings else Map(),
    steps: db.steps_of(briefing_id),
    heard: by_listener(access.tellings(db, user, briefing_id)),
  }
}

fn by_listener(tellings: Tellings) -> Map<Text, Tellings> {
  claim is_by_listener(result, id => if tellings.get(id)?.canceled is none {
    tellings.get(id)
  } else {
    none
  })

  var heard = Map<Text, Tellings>()
  for id, telling in tellings {
    invariant is_by_listener(
      heard,
      done => if not _rest.has(done) and tellings.get(done)?.canceled is none {
        tellings.get(done)
      } else {
        none
      },
    )

    if telling.canceled is none {
      heard.get_or_insert(telling.listener_id, Map())[id] = telling
    }
  }

  heard
}

// The newest comes first.
pub fn of_open_briefings(db: State, user: User) -> List<Coverage> {
  claim succeeds and every cover in result { cover.is_of(db) }
  claim succeeds and every id: Text {
    db.is_open(id) == any cover in result { cover.briefing_id == id }
  }

  of_briefings(db, user, access.briefing_ids(db, user, is_open: true))
}

pub fn of_briefings(db: State, user: User, ids: [Text]) -> List<Coverage> {
  claim succeeds == every id in ids { db.briefings.row(id) is not none }
  claim if succeeds {
    result.size == ids.size
      and every i, cover in result { cover.briefing_id == ids[i] and cover.is_of(db) }
  }

  ids.map(id => Coverage(db, user, id))
}

// The ids of the people who have to hear a briefing, or who had to when it was closed.
pub fn audience_of(db: State, briefing_id: Str) -> Set<Text> {
  claim every id: Text { result.has(id) == db.has_to_hear(briefing_id, id) }

  if db.closings.get(briefing_id) is some(closing) { return closing.audience }
  Briefing { author_id, scope, .. } = db.briefings.get(briefing_id) else return Set()
  counted = db.people.all().to_list().filter(((id, person)) => {
    not person.has_left and id != author_id and scope.includes(person.crew_id)
  })

  Set.of(counted.map(((id, _)) => id))
}

pub fn Coverage.has_to_hear(self, person_id: Str) -> Bool { @audience_ids.has(person_id) }

fn Coverage.crew_of(self, person_id: Str, person: state.Person) -> Text? {
  if @postings.get(person_id) is some(kept) { kept.crew_id } else { person.crew_id }
}

pub fn Coverage.step(self, person_id: Str) -> Step? { @steps.get(person_id) }

pub fn Coverage.heard_by(self, person_id: Str) -> Tellings { @heard.get(person_id) else Map() }

fn Coverage.has_confirmed(self, person_id: Str) -> Bool {
  @heard_by(person_id).any((_, telling) => telling.counts())
}

// The step that this telling gives its listener once it's confirmed, if that's near enough.
pub fn Coverage.step_by_way_of(self, telling: Telling) -> Step? {
  Step.of(try @step(telling.teller_id) + 1)
}

pub fn Coverage.standing(self, person_id: Str) -> Standing {
  claim result.step() == @steps.get(person_id)

  if @step(person_id) is some(step) { return :covered(step) }
  heard = @heard.get(person_id) else return :untold
  if heard.any((_, telling) => can_pass_on(@step(telling.teller_id))) { :waiting } else { :cut_off }
}

// Of the covered people who told someone, returns the one who is nearest the manager, or the first
// of several. If the listener is covered, this is the teller in their shortest chain.
pub fn Coverage.nearest_teller(self, listener_id: Str) -> Text? {
  claim if @steps.has(listener_id) and result is some(teller_id) {
    @steps.get(teller_id) is some(nearest)
      and any _, telling in @heard_by(listener_id) {
        telling.counts() and telling.teller_id == teller_id
      }
      and every _, telling in @heard_by(listener_id) {
        if telling.counts() and @steps.get(telling.teller_id) is some(step) { nearest <= step }
      }
  }

  is_covered = @step(listener_id) is not none
  heard = @heard_by(listener_id).values().filter(telling => telling.counts() or not is_covered)
  tellers = heard.filter_map(telling => (telling.teller_id, try @step(telling.teller_id)))
  tellers.min_by(((_, step)) => step)?.0
}

// The people in someone's shortest chain, from the manager to them. It's empty if they're
// uncovered.
pub fn Coverage.chain_to(self, db: State, person_id: Str) -> List<Text> {
  proved require @is_of(db)
  claim db.is_shortest_chain(@briefing_id, person_id, result)

  step = @step(person_id) else return []
  var chain: List<Text> = [person_id]
  for done in 0..step {
    invariant chain.size == done + 1 and chain[done] == person_id
    invariant db.distance(@briefing_id, chain[0]) is some(left) and left == step - done
    invariant every i in 0..done { db.has_link(@briefing_id, chain[i], chain[i + 1]) }

    proof state.steps_follow_links(db, @briefing_id, chain[0], step - done)
    chain.insert(0, @nearest_teller(chain[0]) else panic("someone who is covered has been told"))
  }

  chain
}

// The telling that ends someone's shortest chain. The writer and the uncovered have none.
pub fn Coverage.last_link(self, db: State, person_id: Str) -> Telling? {
  proved require @is_of(db)
  claim (result is not none) == (db.distance(@briefing_id, person_id) is some(1..=3))
  claim if result is some(telling) { db.is_last_link(@briefing_id, person_id, telling) }

  step = try @step(person_id)
  if step == 0 { return none }
  proof state.steps_follow_links(db, @briefing_id, person_id, step)
  teller_id = @nearest_teller(person_id) else panic("someone who is covered has been told")
  @heard_by(person_id).values().first_where(it => it.counts() and it.teller_id == teller_id)
}

// A person, the crew that the briefing puts them under, and where they stand.
pub data Colleague {
  key id: Text,
  name: Text,
  crew_id: Text?,
  crew: Text,
  has_left: Bool,
  is_counted: Bool,
  standing: Standing,
}

pub spec fn Colleague.is_right(self, db: State, briefing_id: Str) -> Bool {
  db.people.row(@id) is some(person)
    and @name == person.name
    and @crew_id == db.listed_crew(briefing_id, @id)
    and db.is_crew_called(@crew_id, @crew)
    and @has_left == person.has_left
    and @is_counted == db.has_to_hear(briefing_id, @id)
    and @standing == db.standing(briefing_id, @id)
}

// The list has just the people who are wanted, and is right about each.
pub spec fn lists_just(
  db: State,
  briefing_id: Str,
  listed: [Colleague],
  is_wanted: fn(Text, state.Person) -> Bool,
) -> Bool {
  every colleague in listed { colleague.is_right(db, briefing_id) }
    and every id: Text {
      if db.people.row(id) is some(person) {
        is_wanted(id, person) == any colleague in listed { colleague.id == id }
      }
    }
    and listed.all_distinct(colleague => colleague.id)
}

// Everyone who has ever had an account, in order of name.
pub fn Coverage.everyone(self, db: State) -> List<Colleague> {
  proved require @is_of(db)
  claim lists_just(db, @briefing_id, result, (_, _) => true)

  prove every id: Text { @standing(id) == db.standing(@briefing_id, id) } by {
    standing_is_right(self, db, id)
  }

  colleagues = db.people.all().to_list().map(((id, person)) => Colleague {
    id,
    name: person.name,
    crew_id: @crew_of(id, person),
    crew: db.crew_name(@crew_of(id, person)),
    has_left: person.has_left,
    is_counted: @has_to_hear(id),
    standing: @standing(id),
  })

  colleagues.sorted_by(colleague => unicode.lower(colleague.name))
}

// The people who have to hear the briefing, in order of name.
pub fn Coverage.audience(self, db: State) -> List<Colleague> {
  proved require @is_of(db)
  claim lists_just(db, @briefing_id, result, (id, _) => db.has_to_hear(@briefing_id, id))

  @everyone(db).filter(colleague => @has_to_hear(colleague.id))
}

// The audience, and anyone else who has confirmed it, as a leaver or someone on another crew may.
pub fn Coverage.on_sheet(self, db: State) -> List<Colleague> {
  proved require @is_of(db)
  claim lists_just(db, @briefing_id, result, (id, _) => {
    db.has_to_hear(@briefing_id, id) or db.has_confirmed(@briefing_id, id)
  })

  @everyone(db).filter(colleague => @has_to_hear(colleague.id) or @has_confirmed(colleague.id))
}

pub fn tally(colleagues: [Colleague]) -> Tally {
  claim result.covered() == colleagues.count(it => it.standing is :covered(1..=3))
  claim result.uncovered() == colleagues.count(it => it.standing is not :covered(_))

  Tally(colleagues.map(it => it.standing))
}

// The tally has how many of these people are covered, leaving out the writer, and how many aren't.
pub spec fn counts_just(
  db: State,
  briefing_id: Str,
  tally: Tally,
  is_wanted: fn(Text, state.Person) -> Bool,
) -> Bool {
  tally.covered() == db.headcount(
    (id, person) => is_wanted(id, person) and db.distance(briefing_id, id) is some(1..=3)
  )
    and tally.uncovered() == db.headcount(
      (id, person) => is_wanted(id, person) and not db.has_chain(briefing_id, id, 3)
    )
}

// Who could tell someone on a crew. Each list begins with those nearest the manager.
pub data Tellers { on_crew: List<Colleague>, elsewhere: List<Colleague> }

pub spec fn Tellers.are_right(self, db: State, briefing_id: Str, crew_id: Text?) -> Bool {
  lists_just(db, briefing_id, @on_crew, (id, person) => {
    not person.has_left
      and db.has_chain(briefing_id, id, 2)
      and crew_id is not none
      and db.listed_crew(briefing_id, id) == crew_id
  })
    and lists_just(db, briefing_id, @elsewhere, (id, person) => {
      not person.has_left
        and db.has_chain(briefing_id, id, 2)
        and (crew_id is none or db.listed_crew(briefing_id, id) != crew_id)
    })
}

pub fn Coverage.tellers_for(self, db: State, crew_id: Text?) -> Tellers {
  proved require @is_of(db)
  claim result.are_right(db, @briefing_id, crew_id)

  able = @everyone(db).filter(teller => can_pass_on(teller.standing.step()) and not teller.has_left)
  prove lists_just(
    db,
    @briefing_id,
    able,
    (id, person) => not person.has_left and db.has_chain(@briefing_id, id, 2),
  )
  nearest_first = able.sorted_by(teller => teller.standing.step() else max_steps)
  prove lists_just(
    db,
    @briefing_id,
    nearest_first,
    (id, person) => not person.has_left and db.has_chain(@briefing_id, id, 2),
  )
  Tellers {
    on_crew: nearest_first.filter(teller => crew_id is not none and teller.crew_id == crew_id),
    elsewhere: nearest_first.filter(teller => crew_id is none or teller.crew_id != crew_id),
  }
}

// The people who are on no crew are a group with no `crew_id`.
pub data Group { crew_id: Text?, name: Text, people: List<Colleague> }

// Sorts people into their crews, in order of name, and leaves out any crew that has none of them.
pub fn by_crew(db: State, colleagues: [Colleague]) -> List<Group> {
  var groups = db.all_crew_ids().map(id => group_of(colleagues, id, db.crew_name(id)))
  groups.push(group_of(colleagues, none, state.no_crew))
  groups.filter(group => not group.people.is_empty())
}

fn group_of(colleagues: [Colleague], crew_id: Text?, name: Str) -> Group {
  Group { crew_id, name, people: colleagues.filter(it => it.crew_id == crew_id) }
}
