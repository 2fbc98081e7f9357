// What safety managers do to accounts. A manager can demote or disable another, but not themselves,
// so one is always left.
//
// Nothing here sets a password or an address, since whoever can do that can sign in as anyone, and
// confirm for them. People choose their own passwords, by a link that's mailed to them.
import calls { Edit }
import server/backend { After, Staff, Tx }
import server/members
import server/password_reset
import ./account_mail
import ./roles { Role }
import ./state { database, Person, State }

// If the role went to whoever joined first, a stranger could take over a new server. If no manager
// can sign in, a new ADMIN_EMAIL adds another, who can then disable the old ones.
pub fn add_first_manager() {
  members.add_admin_from_env_with(
    "ADMIN_EMAIL",
    "ADMIN_PASSWORD",
    database,
    Role.manager.rank(),
    (draft, manager) => {
      if draft.tx.role < Role.manager.rank() { panic("this change is made as the new manager") }
      draft.state.people.insert(manager.id, Person { name: "Safety manager" })
    },
  )
}

// What a manager can edit about someone.
pub data Profile { name: state.UserName, crew_id: Text? = none, is_foreman: Bool = false }

fn Profile.new(person: Person) -> Profile {
  Profile { name: person.name, crew_id: person.crew_id, is_foreman: person.is_foreman }
}

pub type Status = active | invited | left

pub data Account {
  key id: Text,
  profile: Profile,
  email: Text,
  role: Role,
  status: Status,
  is_me: Bool,
}

export query list(staff: Staff) -> List<Account> {
  database.members().list().items.filter_map(member => Account {
    id: member.id,
    profile: Profile(try database.state().people.get(member.id)),
    email: member.name,
    role: roles.with_rank(member.role),
    status: if member.disabled { :left } else if member.invited { :invited } else { :active },
    is_me: member.id == staff.id,
  })
}

// Adds a worker, and mails them a link.
// Checking the mail settings needs a port, which a transaction can't use. So this returns `After`,
// and Invitation's `save` is the transaction.
export mutation invite(_: Staff, email: Text, profile: Profile) -> After<Invitation, ()> {
  account_mail.check_can_send()
  After(Invitation { email, profile })
}

data Invitation { email: Text, profile: Profile }

Invitation is backend.Change {
  fn save(self, staff: Staff, edit db: State, edit tx: Tx) {
    claim keeps_everyone(old db, db)

    member = password_reset.invite(edit tx, @email, members.as_staff(staff), database)

    // `invite` reuses the account of someone who has yet to accept. Failing keeps their old link.
    if db.people.get(member.id) is some(person) {
      fail calls.invalid("{person.name} has already been invited at that address.", field: "email")
    }

    save_profile(edit db, member.id, @profile, has_left: false)
  }
}

// Mails a new link to someone who hasn't accepted, and ends their old one.
export mutation invite_again(_: Staff, id: Text) -> After<Reminder, ()> {
  account_mail.check_can_send()
  After(Reminder { id })
}

data Reminder { id: Text }

Reminder is backend.Change {
  fn save(self, staff: Staff, edit db: State, edit tx: Tx) {
    claim keeps_everyone(old db, db)

    member = tx.members.get(@id) else fail calls.not_found("That invitation has been withdrawn.")
    _ = password_reset.invite(edit tx, member.name, members.as_staff(staff), database)
  }
}

// Tellings and sheets refer to a person's row, so whoever is put in it takes over their record.
spec fn keeps_everyone(before: State, after: State) -> Bool {
  every id: Text {
    before.people.row(id) is none or after.people.row(id) == before.people.row(id)
  }
}

export mutation update(_: Staff, edit db: State, id: Text, change: Edit<Profile>) -> Profile {
  claim db.has_same_steps(old db)

  person = db.people.get(id) else fail calls.not_found()
  profile = change.over(Profile(person))
  save_profile(edit db, id, profile, person.has_left)
  proof state.steps_follow_tellings(old db, db)
  profile
}

fn save_profile(edit db: State, id: Str, profile: Profile, has_left: Bool) {
  Profile { name, crew_id, is_foreman } = profile
  if crew_id is some(crew) {
    if has_left {
      fail calls.invalid("They've left the firm.", field: "crew_id")
    }

    if not db.crews.has(crew) {
      fail calls.invalid("That crew has been removed.", field: "crew_id")
    }
  } else if is_foreman {
    fail calls.invalid("Choose the crew that they're foreman of.", field: "crew_id")
  }

  db.people.put(id, Person { name, crew_id, is_foreman, has_left })
}

export mutation set_role(staff: Staff, edit _db: State, edit tx: Tx, id: Text, role: Role) {
  members.set_role(edit tx, id, role.rank(), members.as_staff(staff), database)
}

// Removes the account of someone who hasn't accepted, which ends their link and frees their
// address.
export mutation withdraw(staff: Staff, edit db: State, edit tx: Tx, id: Text) {
  members.withdraw_invitation(edit tx, id, members.as_staff(staff), database)
  take_off_the_books(edit db, id)
}

// They're signed out, and can't sign in.
export mutation mark_left(staff: Staff, edit db: State, edit tx: Tx, id: Text) {
  members.disable(edit tx, id, members.as_staff(staff), database)
  take_off_the_books(edit db, id)
}

export mutation bring_back(staff: Staff, edit db: State, edit tx: Tx, id: Text) {
  members.enable(edit tx, id, members.as_staff(staff), database)
  _ = db.people.update(id, person => { person.has_left = false })
}

// Their name stays, since tellings may refer to them.
fn take_off_the_books(edit db: State, id: Str) {
  person = db.people.get(id) else fail calls.not_found()
  db.people.put(id, Person { name: person.name, has_left: true })
}
