// The rules in NOTES.md, as the store enforces them. They run after every change, whichever
// mutation or job made it, and if one is broken, nothing is saved. A rule that has a
// `proved require` is also proved for every mutation. conditions.stet spells each one out.
part of state

pub State is saved_state.Stored {
  keeps_members = true
  keeps_jobs = true
  staff_role = Role.staff.rank()  // The lowest rank for an export that takes `Staff`.

  fn rules(before: State, after: State, edit tx: Tx) {
    // A new table won't compile until it's listed here.
    State { names, consultations: _, points: _, submissions: _, themes: _, quotations: _ } = after
    is_staff = tx.role >= Role.staff.rank()

    only_own_name = names.all_changes(before.names, (id, _, _) => id == tx.user_id)
    tx.guard_rule("only staff can set someone else's name", is_staff or only_own_name)

    holders = tx.keeps_rule("an account is never renamed", keeps_names(before, after))
    proved require holders

    authors = tx.keeps_rule(
      "a point is never lost, or put in someone else's name",
      keeps_authors(before, after, tx.user_id),
    )
    proved require authors

    deadline = tx.keeps_rule(
      "a point is only raised while its consultation is open",
      is_raised_in_time(before, after, tx.now),
    )
    proved require deadline

    tx.guard_rule("nobody buries a consultation in points", limits_each_author(before, after))

    withdrawals = tx.keeps_rule(
      "only its author withdraws a point, and that's final",
      is_withdrawn_by_author(before, after, tx.user_id),
    )
    proved require withdrawals

    words = tx.keeps_rule(
      "only a speaker's correction changes a point's words",
      keeps_words(before, after, tx.user_id),
    )
    proved require words

    marked = tx.keeps_rule(
      "a record starts unconfirmed, and says who made it",
      marks_records(before, after, tx.user_id),
    )
    proved require marked

    speaker = tx.keeps_rule(
      "only its speaker confirms or disowns a record, and that's final",
      is_confirmed_or_disowned_by_speaker(before, after, tx.user_id),
    )
    proved require speaker

    links = tx.keeps_rule(
      "a record is never linked to its linker, its recorder or a disowner, or taken from anyone",
      links_only_speakers(before, after, tx.user_id),
    )
    proved require links

    tx.guard_rule(
      "a record is linked to a usable account, until it's disowned or the account is gone",
      follows_accounts(before, after, tx.members),
    )

    question = tx.keeps_rule(
      "a question that has been answered isn't changed",
      keeps_question_of_points(before, after),
    )
    proved require question

    consent = tx.keeps_rule(
      "only the person who is quoted can answer",
      has_consent_only_from_author(before, after, tx.user_id),
    )
    proved require consent

    wording = tx.keeps_rule(
      "changing a quotation or its paragraph cancels its approval",
      cancels_when_reworded(before, after),
    )
    proved require wording

    framing = tx.keeps_rule(
      "changing a heading or a summary cancels the approvals under it",
      cancels_when_reframed(before, after),
    )
    proved require framing

    // The harm that those rules are for. This doesn't go by the quotations' index, as they and the
    // mutations do, so it would catch a slip there.
    if not tx.skips_proof {
      proved require if before.is_valid() { keeps_paragraphs_with_consent(before, after) }
    }

    // This reads every draft's quotations. Only staff can disable someone, so others are spared it.
    tx.guard_rule(
      "a disabled account has no approval in a draft",
      not is_staff or has_no_locked_approval(after, tx.members),
    )

    answered = tx.keeps_rule(
      "a report accounts for every point",
      is_published_only_if(before, after, id => accounts_for_every_point(after, id)),
    )
    proved require answered

    approved = tx.keeps_rule(
      "a report's quotations are all approved",
      is_published_only_if(before, after, id => has_every_approval(after, id)),
    )
    proved require approved

    closed = tx.keeps_rule(
      "a report waits for its consultation to close",
      is_published_only_if(before, after, id => has_closed(before, id, tx.now)),
    )
    proved require closed

    tx.guard_rule("staff don't paste a contributor's words", has_no_pasted_words(before, after))

    fixed = tx.keeps_rule("what's published never changes", leaves_published_alone(before, after))
    proved require fixed

    if not tx.skips_proof {
      proved require if before.has_only_finished_reports() { after.has_only_finished_reports() }
    }

    staff_only =
      tx.keeps_rule("only staff run a consultation", is_staff or leaves_staff_work(before, after))
    proved require staff_only
  }

  // A new release also tests these on the rows that it starts with.
  fn invariants(before: State, after: State, edit checks: saved_state.Checks) {
    themes_exist = checks.keeps_rule("a point's theme exists", has_points_themes(before, after))
    proved require themes_exist

    in_place = checks.keeps_rule(
      "a quotation is under its point's theme",
      has_quotations_in_place(before, after),
    )
    proved require in_place

    confirmed = checks.keeps_rule(
      "a record isn't quoted until it's confirmed",
      quotes_only_confirmed(before, after),
    )
    proved require confirmed

    checks.guard_rule("a quotation fits its source", has_quotations_that_fit(before, after))

    checks.guard_rule(
      "a point has its author's words until it's withdrawn",
      has_points_words(before, after),
    )

    proved require if before.is_valid() and checks.have_passed() { after.is_valid() }
  }
}
