// Every telling of a briefing, including those that were canceled.
import fields
import locale
import extra/data_table { DataTable }
import ../../src/tellings { Entry, Status }
import ./cancel_dialog { CancelButton }

data Row { id: Text, teller: Text, listener: Text, recorded_at: Moment, status: Text }

Row is fields.Fields

const columns = [
  data_table.column("listener", "Listener", cell_class: "wrap"),
  data_table.column("teller", "Told by"),
  data_table.column("recorded_at", "Recorded", cell_class: "wide-only"),
  data_table.column("status", "Status", filter: true, cell_class: "wrap"),
  data_table.actions_column("Actions", width: 128),
]

pub view RecordTable(history: [Entry], is_closed: Bool) {
  live entries = Map.of(history, entry => (entry.id, entry))
  live rows = history.map(row_for)
  live table = data_table.table(@rows, row => row.id, columns, default_sort: "-recorded_at")

  if is_closed {
    <p class="alert">"To cancel a telling, a safety manager has to reopen this briefing first."</p>
  }
  <DataTable table={@table} label="Tellings" empty="Nobody has been told yet.">
    view cell(row, field) {
      entry = @entries.get(row.id) else return
      match field {
        "recorded_at" => "{locale.date_time(entry.recorded_at)}"
        "status" => <StatusNote entry={entry}/>
        "actions" => <CancelButton entry={entry}/>
        else => "{@table.cell_text(row, field)}"
      }
    }
  </DataTable>
}

fn row_for(entry: Entry) -> Row {
  Entry { id, teller, recorded_at, status, .. } = entry
  listener = entry.listener + (entry.former_name.map(name => " (confirmed as {name})") else "")
  Row { id, teller, listener, recorded_at, status: status_label(status) }
}

table status_label(status: Status) -> Str {
  :waiting   => "Yet to confirm"
  :confirmed => "Confirmed"
  :canceled  => "Canceled"
}

pub view StatusNote(entry: Entry) {
  <span
    class="status"
    class.success={entry.status is :confirmed}
    class.warning={entry.status is :waiting}
  >
    {status_label(entry.status)}
    if entry.canceled_by is some(name) { " by {name}" }
  </span>

  decided_at = if entry.status is :canceled { entry.canceled_at } else { entry.confirmed_at }

  if decided_at is some(at) {
    <small class="muted">" {locale.date_time(at)}"</small>
  }
}
