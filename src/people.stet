// What staff and admins do to other people's accounts. Each can change those of a lower rank, and
// admins can also demote or disable each other. Nobody can change their own, so an admin is always
// left.
//
// Nothing here sets a password or an address, since whoever can do that can sign in as anyone, and
// read what's private to them. People choose their own passwords, by a link that's mailed to them.
import calls { Seen }
import unicode
import server/backend { After, Staff, Tx }
import server/members { Member }
import server/password_reset
import server/rules
import ../share/texts { as_read }
import ./access
import ./account
import ./account_mail
import ./notices
import ./quoting
import ./recording
import ./roles { Role }
import ./saved_rows { UserName }
import ./state { State, database }

// If the role went to whoever joined first, a stranger could take over a new server. If no admin
// can sign in, a new ADMIN_EMAIL adds another, who can then disable the old ones.
pub fn add_first_admin() {
  members.add_admin_from_env_with(
    "ADMIN_EMAIL",
    "ADMIN_PASSWORD",
    database,
    Role.admin.rank(),
    (draft, admin) => { draft.state.names.insert(admin.id, "Admin") },
  )
}

pub data Person {
  key id: Text,
  name: Text,
  email: Text,
  role: Role,
  is_invited: Bool,
  is_disabled: Bool,
  may_change: Bool,
}

export query list(staff: Staff) -> List<Person> {
  database.members().list().items.map(member => Person {
    id: member.id,
    name: account.name_of(database.state(), member.id),
    email: member.name,
    role: roles.with_rank(member.role),
    is_invited: member.invited,
    is_disabled: member.disabled,
    may_change: access.may_change_account(staff, member),
  })
}

// Adds a member, and mails them a link. Until they've used it, inviting that address again sends a
// new link if the name is the same, and is refused if it isn't.
//
// Checking the mail settings needs a port, which a transaction can't use. So this returns `After`,
// and Invitation's `save` is the transaction.
export mutation invite(_: Staff, name: UserName, email: Text, role: Role) -> After<Invitation, ()> {
  account_mail.check_can_send()
  After(Invitation { name, email, role })
}

data Invitation { name: UserName, email: Text, role: Role }

Invitation is backend.Change {
  fn save(self, staff: Staff, edit db: State, edit tx: Tx) {
    if @role is not :contributor { access.check_may_give_roles(staff) }
    invitee = invitee_at(tx, staff, @email)
    if invitee is some(member) { check_same_name(account.name_of(db, member.id), @name) }

    // An address that's already invited gives the same member, who keeps their name.
    member = password_reset.invite(edit tx, @email, members.as_staff(staff), database)
    members.set_role(edit tx, member.id, @role.rank(), members.as_staff(staff), database)
    if invitee is none { db.names.insert(member.id, @name) }
  }
}

// Whoever would be sent a new link if staff invited this address again. `password_reset.invite`
// refuses a malformed address, or one that anyone else holds, and gives its own reason.
fn invitee_at(tx: Tx, staff: Staff, email: Str) -> Member? {
  if unicode.trim(email) != email { return none }  // `by_name` would overlook the spaces.
  holder = try tx.members.by_name(email)
  may_invite_again =
    holder.invited and not holder.disabled and access.may_change_account(staff, holder)
  if may_invite_again { holder } else { none }
}

// Otherwise the new link would give one person's account and records to another.
fn check_same_name(invited_as: Str, name: Str) {
  if as_read(invited_as) != as_read(name) {
    fail calls.invalid(
      "That address is already invited, as {invited_as}. Each person needs their own address.",
      field: "email",
    )
  }
}

// How many records withdrawing someone's invitation would unlink.
export query record_count(_staff: Staff, db: State, id: Text) -> Int {
  access.records_to_confirm(db, id).size
}

// Removes someone who hasn't accepted, which ends their link and frees their address.
export mutation withdraw(staff: Staff, edit db: State, edit tx: Tx, id: Text) {
  members.withdraw_invitation(edit tx, id, members.as_staff(staff), database)
  db.names.remove(id)
  recording.unlink_from(edit db, staff, id)
}

export mutation set_role(staff: Staff, edit _db: State, edit tx: Tx, id: Text, role: Role) {
  access.check_may_give_roles(staff)
  members.set_role(edit tx, id, role.rank(), members.as_staff(staff), database)
}

// How many approvals disabling someone would cancel.
export query approval_count(_staff: Staff, db: State, id: Text) -> Int {
  quoting.approved_in_drafts(db, id).size
}

// For someone who has left. They're signed out and can't sign in. Their rows stay, but their
// approvals in drafts are cancelled.
export mutation disable(
  staff: Staff,
  edit db: State,
  edit tx: Tx,
  id: Text,
  seen_count: Seen<Int>,
) {
  members.disable(edit tx, id, members.as_staff(staff), database)
  seen_count.check_unchanged(
    approval_count(staff, db, id),
    message: "The number of approvals that this would cancel has changed. Press Disable again to see it.",
  )
  quoting.cancel_approvals_by(edit db, id)
}

export mutation enable(staff: Staff, edit db: State, edit tx: Tx, id: Text) {
  was_disabled = tx.members.get(id)?.disabled == true
  members.enable(edit tx, id, members.as_staff(staff), database)
  if was_disabled { notices.ask_for_each_waiting(db, edit tx, id) }
}

// Saved data may have an account that an earlier release disabled without cancelling its approvals.
pub fn cancel_locked_approvals() {
  database.change(rules.no_caller(), (db, tx) => {
    for member in tx.members.list().items {
      if member.disabled { quoting.cancel_approvals_by(edit db, member.id) }
    }
  })
}
