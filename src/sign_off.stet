// A briefing's sign-off sheet, for a manager to hand to an inspector or a client.
import csv
import server/backend { User }
import ../share/steps { Standing }
import ./access
import ./chains { Telling }
import ./coverage { Colleague, Coverage }
import ./state { State }

const headings: List<Text> = [
  "Briefing", "Name", "Crew", "Status", "Step", "Shortest chain", "Confirmed (UTC)", "Confirmed as",
  "Had to hear it",
]

// Returns the text of a CSV file.
export query sheet(user: User, db: State, briefing_id: Text) -> Text {
  claim succeeds == (access.is_manager(user) and db.briefings.row(briefing_id) is not none)

  access.check_may_download(user)
  var sheet = csv.Writer.for_people(',')
  sheet.write_row(headings)
  for row in rows(user, db, briefing_id) { sheet.write_row(row) }
  "\u{feff}{sheet.take_text()}"  // Excel misreads accents without that mark.
}

// There's one row for each person who has to hear the briefing or has confirmed it, and no others.
// So once someone has confirmed, only a cancellation can take away their row.
fn rows(user: User, db: State, briefing_id: Str) -> List<List<Text>> {
  claim if succeeds {
    any people: List<Colleague> {
      coverage.lists_just(db, briefing_id, people, (id, _) => {
        db.has_to_hear(briefing_id, id) or db.has_confirmed(briefing_id, id)
      })
        and result.size == people.size
        and every i, row in result { is_row_for(db, briefing_id, people[i].id, row) }
    }
  }

  cover = Coverage(db, user, briefing_id)
  cover.on_sheet(db).map(person => row_for(db, cover, person))
}

spec fn is_row_for(db: State, briefing_id: Str, person_id: Str, row: [Text]) -> Bool {
  [_, name, crew, status, step, chain, confirmed, confirmed_as, had_to] = row else return false
  db.people.row(person_id)?.name == name
    and (db.people.row(person_id)?.has_left == false or crew == "Left the firm")
    and (db.people.row(person_id)?.has_left == true
      or db.is_crew_called(db.listed_crew(briefing_id, person_id), crew))
    and had_to == (if db.has_to_hear(briefing_id, person_id) { "Yes" } else { "No" })
    and (status == "Covered") == db.has_chain(briefing_id, person_id, 3)
    and step == (if db.distance(briefing_id, person_id) is some(number) { "{number}" } else { "" })
    and any ids: List<Text> {
      db.is_shortest_chain(briefing_id, person_id, ids)
        and chain == ids.map(id => db.people.row(id)?.name else "").join(" > ")
    }
    and dates_confirmation(db, briefing_id, person_id, confirmed, confirmed_as)
}

// These two cells are about one confirmation that covers the person, if there is one.
spec fn dates_confirmation(
  db: State,
  briefing_id: Str,
  person_id: Str,
  confirmed: Str,
  confirmed_as: Str,
) -> Bool {
  step = db.distance(briefing_id, person_id) else return confirmed == "" and confirmed_as == ""
  step == 0 or any telling: Telling {
    is_renamed = db.people.row(person_id)?.name != telling.confirmed_as
    db.is_last_link(briefing_id, person_id, telling)
      and telling.confirmed_at is some(at)
      and confirmed == "{at}"
      and confirmed_as == if is_renamed { telling.confirmed_as else "" } else { "" }
  }
}

fn row_for(db: State, cover: Coverage, person: Colleague) -> List<Text> {
  proved require cover.is_of(db) and person.is_right(db, cover.briefing_id)
  claim is_row_for(db, cover.briefing_id, person.id, result)

  chain = cover.chain_to(db, person.id).map(id => db.name_of(id))
  last_link = cover.last_link(db, person.id)
  [
    cover.briefing.wording.title,
    person.name,
    if person.has_left { "Left the firm" } else { person.crew },
    status(person.standing),
    person.standing.step().map(step => "{step}") else "",
    chain.join(" > "),
    last_link?.confirmed_at.map(at => "{at}") else "",
    if last_link is some(telling) { db.former_name(telling) else "" } else { "" },
    if person.is_counted { "Yes" } else { "No" },
  ]
}

table status(standing: Standing) -> Str {
  :covered(_) => "Covered"
  :waiting    => "Not covered: yet to confirm"
  :cut_off    => "Not covered: chain broken"
  :untold     => "Not covered: not told"
}
