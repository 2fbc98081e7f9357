// A briefing's sign-off sheet, for a manager to hand to an inspector or a client.
import csv
import server/backend { User }
import ../share/steps { Standing }
import ./access
import ./coverage { Colleague, Coverage }
import ./state { State }

// Returns the text of a CSV file.
export query sheet(user: User, db: State, briefing_id: Text) -> Text {
  access.check_may_download(user)
  cover = Coverage(db, user, briefing_id)
  var rows = csv.Writer.for_people(',')
  rows.write_row([
    "Briefing", "Name", "Crew", "Status", "Step", "Shortest chain", "Confirmed (UTC)",
  ])
  for person in cover.audience(db) { rows.write_row(row_for(db, cover, person)) }
  "\u{feff}{rows.take_text()}"  // Excel misreads accents without that mark.
}

fn row_for(db: State, cover: Coverage, person: Colleague) -> List<Text> {
  chain = cover.chain_to(person.id).map(id => db.name_of(id))
  teller_id = cover.nearest_teller(person.id)
  last_link = cover.heard_by(person.id).values().first_where(it => teller_id == it.teller_id)
  confirmed_at = if person.standing.is_covered() { last_link?.confirmed_at } else { none }
  [
    cover.briefing.wording.title,
    person.name,
    person.crew,
    status(person.standing),
    person.standing.step().map(step => "{step}") else "",
    chain.join(" > "),
    confirmed_at.map(at => "{at}") else "",
  ]
}

table status(standing: Standing) -> Str {
  :covered(_) => "Covered"
  :waiting    => "Not covered: yet to confirm"
  :cut_off    => "Not covered: chain broken"
  :untold     => "Not covered: not told"
}
