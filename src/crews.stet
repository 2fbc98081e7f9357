// The firm's crews, which a safety manager looks after.
import calls { Edit, Seen }
import unicode
import server/backend { Staff, Tx }
import ./state { State }

pub data Details { name: state.CrewName, site: state.Site }
pub data Listed { key id: Text, details: Details, size: Int }

fn Details.new(crew: state.Crew) -> Details { Details { name: crew.name, site: crew.site } }

export query list(_: Staff, db: State) -> List<Listed> {
  crews = db.crews_by_name()
  crews.map(((id, crew)) => Listed { id, details: Details(crew), size: db.crew_size(id) })
}

pub data Choice { key id: Text, name: Text, is_removed: Bool }

// The crews for a briefing's form. That may have a removed one ticked, so those are here too.
export query choices(_: Staff, db: State) -> List<Choice> {
  db.all_crew_ids()
    .map(id => Choice { id, name: db.crew_name(id), is_removed: not db.crews.has(id) })
}

export mutation add(_: Staff, edit db: State, edit tx: Tx, details: Details) -> Text {
  id = tx.new_id()
  save(edit db, id, details)
  id
}

export mutation update(_: Staff, edit db: State, id: Text, change: Edit<Details>) -> Details {
  crew = db.crews.get(id) else fail calls.not_found("That crew has been removed.")
  details = change.over(Details(crew))
  save(edit db, id, details)
  details
}

fn save(edit db: State, id: Str, details: Details) {
  Details { name, site } = details
  for row in db.crews.all() {
    if row.key() != id and unicode.name_key(row.value().name) == unicode.name_key(name) {
      fail calls.invalid("Another crew has that name.", field: "name")
    }
  }

  db.crews.put(id, state.Crew { name, site })
}

export mutation remove(_: Staff, edit db: State, id: Text, seen: Seen<Details>) {
  crew = db.crews.get(id) else return
  seen.check_unchanged(Details(crew))
  if db.crew_size(id) > 0 { fail calls.invalid("Move everyone off this crew first.") }
  db.crews.remove(id)
  db.removed_crews.put(id, crew)
}
