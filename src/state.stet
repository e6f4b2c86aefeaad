// The server's tables. Rows are held in memory, and each change is synced to a log on disk before
// the reply is sent. rules.stet has the rules that every change has to follow.
part conditions
part rules

import server/members
import server/private_rows { Private }
import server/saved_state { Tx }
import server/store
import ../share/excerpt
import ../share/places { Place }
import ./progress
import ./roles { Role }
import ./saved_rows {
  Consultation, Passage, Point, PointKey, Quotation, Submission, Theme, ThemeKey, UserName,
}
import ./text_rules { can_be_seen }

pub type State {
  pub names: store.Table<Text, UserName> = store.Table(),  // by user id
  pub consultations: store.Table<Text, Consultation> = store.Table(),
  pub points: store.Table<PointKey, Point, store.InMemory, PointIndexes> = store.Table(),
  pub submissions: store.Table<PointKey, Private<Submission>> = store.Table(),
  pub themes: store.Table<ThemeKey, Theme> = store.Table(),
  pub quotations: store.Table<PointKey, Quotation, store.InMemory, QuotationIndexes> =
    store.Table(),
}

pub State is store.Tables

pub data PointIndexes { author: store.Index<Text>, theme: store.Index<ThemeKey> }

pub PointIndexes is store.Indexes<PointKey, Point> {
  fn add_keys(edit self, key: PointKey, point: Point) {
    if point.author_id is some(author_id) { @author.add(author_id) }
    if point.place is :in_theme(theme_id) { @theme.add((key.0, theme_id)) }
  }
}

// This finds the quotations whose consent a change to their theme would cancel.
pub data QuotationIndexes { approved_or_declined: store.Index<ThemeKey> }

pub QuotationIndexes is store.Indexes<PointKey, Quotation> {
  fn add_keys(edit self, key: PointKey, quotation: Quotation) {
    if quotation.consent is not :waiting { @approved_or_declined.add((key.0, quotation.theme_id)) }
  }
}

pub const database = saved_state.Database<State>.new()

// Users sign in with an email address that they've shown is theirs. Their session is in a cookie.
pub const store_options: saved_state.Options = saved_state.Options {
  members: members.Options {
    token_transport: :cookie,
    names: :confirmed_emails,
    top_role: Role.admin.rank(),  // so that an admin who leaves can be removed by another
  },
}
