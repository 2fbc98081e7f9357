// The manager's list of accounts. For anyone else the queries are refused.
import avatar { Avatar }
import fields
import icons { Icon }
import extra/data_table { DataTable }
import ../../src/crews
import ../../src/people { Account }
import ./layout { Shell }
import ./person_forms { InviteDialog, PersonActions }

data Row { id: Text, name: Text, email: Text, crew: Text, job: Text, status: Text }

Row is fields.Fields

const columns = [
  data_table.column("name", "Name", also_shows: ["email"]),
  data_table.column("crew", "Crew", filter: true),
  data_table.column("job", "Job", filter: true),
  data_table.column("status", "Account"),
  data_table.actions_column("Actions"),
]

view PeopleScreen() at "/people" in Shell {
  live accounts = await Server.people.list()
  live all_crews = await Server.crews.list()
  live rows = @accounts.map(account => row_for(account, @all_crews))
  live table = data_table.table(@rows, row => row.id, columns, default_sort: "name")
  var is_inviting = false

  <title>"People"</title>
  <header>
    <hgroup>
      <h1>"People"</h1>
      <p>
        "A briefing is for the whole firm or for chosen crews. Someone on no crew only has to hear those for the whole firm."
      </p>
    </hgroup>
    <button class="primary" on.click={@is_inviting = true}>
      <Icon name={icons.user_plus}/>
      "Invite someone"
    </button>
  </header>
  <DataTable table={@table} label="People">
    view cell(row, field) {
      match field {
        "name" => <NameCell row={row}/>
        "actions" => if @accounts.first_where(it => it.id == row.id) is some(account) {
          <PersonActions account={account} all_crews={@all_crews}/>
        }
        else => "{@table.cell_text(row, field)}"
      }
    }
  </DataTable>
  if @is_inviting {
    <InviteDialog all_crews={@all_crews} on.close={@is_inviting = false}/>
  }
}

view NameCell(row: Row) {
  <div class="person">
    <Avatar name={row.name}/>
    <div>{row.name} <small>{row.email}</small></div>
  </div>
}

fn row_for(account: Account, all_crews: [crews.Listed]) -> Row {
  Account { id, profile, email, role, status, .. } = account
  Row {
    id,
    name: profile.name,
    email,
    crew: all_crews.first_where(crew => profile.crew_id == crew.id)?.details.name else "No crew",
    job: if role is :manager {
      "Safety manager"
    } else if profile.is_foreman {
      "Foreman"
    } else {
      "Worker"
    },
    status: status_label(status),
  }
}

table status_label(status: people.Status) -> Str {
  :active  => "Active"
  :invited => "Invited"
  :left    => "Has left"
}
