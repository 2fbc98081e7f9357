// What the scenes share. firm.tests builds on these, and a scene that has a Firm uses its methods.
import random
import test_tabs { BrowserTab }
import time
import server/scenarios {
  Checkpoint, TestClient, anonymous, as_user, becomes_true, checkpoint, last_as_reply, wait,
}
import ./account
import ./briefings { Details, Wording }
import ./crews
import ./people { Account, Profile }
import ./reading
import ./reset

// ## Accounts

// Returns the code in the newest mail to them, which starts with that or with a link that ends in
// it.
pub fn mailed_code(name: Str, since: Checkpoint) -> Text {
  to_them: Text = "MAIL {name.lower_ascii()}@example.com"
  expect becomes_true(20s, () => not since.outgoing_calls(to_them).is_empty())
  line = copy last_as_reply(since.outgoing_calls(to_them)).body.lines()[0]
  Text(line.cut('#').1 else line)
}

// The settings in `play` add a manager, who is `signed_in("admin")`.
pub fn signed_in(name: Str) -> TestClient {
  signing_in = Server.account.sign_in("{name}@example.com", "a-password")
  as_user(name).with_login(anonymous().post_call(signing_in))
}

pub fn sign_in_by_form(tab: BrowserTab, name: Str, password: Str) {
  tab.type("Email", "{name}@example.com")
  tab.type("Password", password)
  tab.click("Sign in")
}

// Returns someone who has accepted the manager's invitation, and their account's id.
pub fn invited(name: Str, crew_id: Text? = none, is_foreman: Bool = false) -> (TestClient, Text) {
  (manager, since) = (signed_in("admin"), checkpoint())
  manager.send(Server.people.invite("{name.lower_ascii()}@example.com", Profile {
    name,
    crew_id,
    is_foreman,
  }))

  anonymous().send(Server.reset.set_password(mailed_code(name, since), "a-password"))
  (signed_in(name), account_of(manager, name).id)
}

pub fn invited_manager(name: Str) -> (TestClient, Text) {
  (client, id) = invited(name)
  signed_in("admin").send(Server.people.set_role(id, :manager))
  (client, id)
}

pub fn account_of(manager: TestClient, name: Str) -> Account {
  everyone = manager.send(Server.people.list())
  email = "{name.lower_ascii()}@example.com"
  copy (everyone.first_where(it => it.email.lower_ascii() == email) else panic("not listed"))
}

// ## Crews and briefings

pub fn added_crew(manager: TestClient, name: Str, site: Str = "") -> Text {
  manager.send(Server.crews.add(crews.Details { name, site }))
}

pub fn details(title: Str, due: Str = "") -> Details {
  script = "Check the tag.\n\nClip on above four meters."
  Details { wording: Wording { title, script }, due: time.Date.parse(due) }
}

pub fn written(manager: TestClient, title: Str, due: Str = "") -> Text {
  manager.send(Server.briefings.write(none, details(title, due)))
}

// Closes it with however many are uncovered now.
pub fn close_as(manager: TestClient, id: Str) {
  uncovered = manager.send(Server.reading.briefing(id)).summary.tally.uncovered()
  manager.send(Server.briefings.close(id, uncovered))
}

pub const script_label = "What to say, with one point on each line"
pub const due_label = "Everyone should hear it by (optional)"

// ## Waiting

// By then every open screen has had its replies, and shows what's been saved from elsewhere.
pub fn wait_for_screens() { wait(15s) }

// A page sends a call again for up to 30 seconds, if that or its reply is lost.
pub fn wait_for_retries() { wait(45s) }

// A press within half a second of one that called the server is taken for part of it.
pub fn wait_out_double_press() { wait(1s) }

// ## Chance

pub fn pick(edit dice: random.Rng, choices: [Text]) -> Text { choices[dice.below(choices.size)] }
