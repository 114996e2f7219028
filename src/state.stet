// What the server saves. rules.stet says how it may change, and access.stet says who may see it.
part rules

import server/members
import server/private_rows { Private }
import server/saved_state
import server/store
import ../share/grades { Grade }
import ./roles { Role }

// A form shows the message that follows each `where`.
pub type UserName = Text
  where not it.is_blank() and it.char_count() <= 100, "Enter a name of up to 100 characters."

pub type Title = Text
  where not it.is_blank() and it.char_count() <= 80, "Enter a name of up to 80 characters."

pub type Note = Text where it.char_count() <= 500, "Keep this to 500 characters."

// A bale of wastepaper that a buyer keeps. `reasons` says why it has its reference grade.
pub data Sample { name: Title, reference: Grade, reasons: Note, is_retired: Bool = false }

pub type State {
  // By user id. These are shown to others, and email addresses aren't.
  pub names: store.Table<Text, UserName> = store.Table(),

  // By buyer and sample id.
  pub samples: store.Table<(Text, Text), Private<Sample>> = store.Table(),
}

pub State is store.Tables

pub const database = saved_state.Database<State>.new()

// Users sign in with an email address that they've shown is theirs. Their session is in a cookie.
pub const store_options: saved_state.Options = saved_state.Options {
  members: members.Options {
    token_transport: :cookie,
    names: :confirmed_emails,
    top_role: Role.admin.rank(),  // so that an admin who leaves can be removed by another
  },
}
