// The server's tables. Rows are held in memory, and each change is synced to a log on disk before
// the reply is sent. rules.stet has the rules that every change has to follow.
part rules

import server/members
import server/saved_state { Tx }
import server/store
import ./records { Consultation, UserName }
import ./roles { Role }

pub type State {
  pub names: store.Table<Text, UserName> = store.Table(),  // by user id
  pub consultations: store.Table<Text, Consultation> = store.Table(),
}

pub State is store.Tables

pub const database = saved_state.Database<State>.new()

// Users sign in with an email address that they've shown is theirs. Their session is in a cookie.
pub const store_options: saved_state.Options = saved_state.Options {
  members: members.Options {
    token_transport: :cookie,
    names: :confirmed_emails,
    top_role: Role.admin.rank(),  // so that an admin who leaves can be removed by another
  },
}
