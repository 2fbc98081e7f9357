// Writing briefings.
import calls
import time
import server/backend { Staff, Tx }
import ./state { Briefing, State }

pub type Wording = state.Wording

// What the manager's form has.
pub data Details { wording: Wording, due: time.Date? }

export mutation write(_: Staff, edit db: State, edit tx: Tx, details: Details) -> Text {
  Details { wording, due } = details
  check_not_past(due, tx.now)
  id = tx.new_id()
  db.briefings.insert(id, Briefing { author_id: tx.user_id, written_at: tx.now, wording, due })
  id
}

// The server doesn't know the manager's time zone, so it refuses a day once that's over everywhere.
fn check_not_past(due: time.Date?, now: Moment) {
  if due is some(day) and day < time.date(now - 12h) {
    fail calls.invalid("That date has already passed.", field: "due")
  }
}
