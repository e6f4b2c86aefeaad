// The rules in NOTES.md, as the store enforces them. They run after every change, whichever
// mutation or job made it, and if one is broken, nothing is saved. A rule that has a
// `proved require` is also proved for every mutation.
part of state

pub State is saved_state.Stored {
  keeps_members = true
  keeps_jobs = true
  staff_role = Role.staff.rank()  // The lowest rank for an export that takes `Staff`.

  fn rules(before: State, after: State, edit tx: Tx) {
    // A new table won't compile until it's listed here.
    State { names: _, consultations: _ } = after

    keep_staff_rules(before, after, edit tx)
  }
}

fn is_by_staff(tx: Tx) -> Bool { tx.role >= Role.staff.rank() }

fn keep_staff_rules(before: State, after: State, edit tx: Tx) {
  only_own_name = after.names.all_changes(before.names, (id, _, _) => id == tx.user_id)
  tx.guard_rule("only staff can set someone else's name", only_own_name or is_by_staff(tx))

  is_untouched = after.consultations.all_changes(before.consultations, (_, _, _) => false)
  kept_staff_only = tx.keeps_rule("only staff run a consultation", is_untouched or is_by_staff(tx))
  proved require kept_staff_only
}
