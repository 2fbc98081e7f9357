// What the server saves. rules.stet has the rules that every change to it has to follow.
part rules

import time
import server/members
import server/saved_state
import server/store
import ./roles { Role }

// A form shows the message that follows each `where`.
pub type UserName = Text
  where not it.is_blank() and it.char_count() <= 100, "Enter a name of up to 100 characters."

pub type Title = Text
  where not it.is_blank() and it.char_count() <= 100, "Enter a title of up to 100 characters."

pub type Script = Text
  where not it.is_blank() and it.char_count() <= 3_000,
    "Write what to say, in up to 3,000 characters."

// What a teller says aloud. Each line of the script is one point.
pub data Wording { title: Title, script: Script }

// Every chain for a briefing begins at the manager who wrote it.
pub data Briefing { author_id: Text, written_at: Moment, wording: Wording, due: time.Date? = none }

pub type State {
  pub names: store.Table<Text, UserName> = store.Table(),  // by account id
  pub briefings: store.Table<Text, Briefing> = store.Table(),
}

pub State is store.Tables

pub const database = saved_state.Database<State>.new()

// Users sign in with an email address that they've shown is theirs. Their session is in a cookie.
pub const store_options: saved_state.Options = saved_state.Options {
  members: members.Options {
    token_transport: :cookie,
    names: :confirmed_emails,
    top_role: Role.manager.rank(),  // This lets a manager who leaves be removed by another.
  },
}
