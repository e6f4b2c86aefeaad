// The forms that decline a quotation and approve it. Both stay once one has been sent, so that a
// second press lands on a disabled button.
import widgets/dialog
import widgets/toasts
import ../../src/approvals
import ../../src/paragraphs { Proposal }
import ../../src/saved_rows { Credit, Note }
import ./changes
import ./layout { Field, LongField }

pub view DeclineForm(
  consultation_id: Str,
  number: Int,
  proposal: Proposal,
  decision: changes.watch<Proposal>,
) {
  fn decline(note: Note) {
    await decision.decide(
      becomes: Proposal { ..proposal, consent: :declined(note) },
      seen => await Server.approvals.decline(consultation_id, number, seen, note),
    )
    toasts.show("You've declined, so this can't be published.")
  }

  <form class="card" on.submit={await decline(form)}>
    <h3>
      match proposal.consent {
        :waiting => "Kāo, not like this"
        :approved(_) => "Changed your mind?"
        :declined(_) => "You've declined this"
      }
    </h3>
    if proposal.consent is :declined(note) {
      <LongField label="Tell staff why (optional)" value={note} readonly/>
    } else {
      <LongField label="Tell staff why (optional)" name="note"/>
    }
    <footer class="keep-left">
      <button disabled={proposal.consent is :declined(_)}>"Decline"</button>
    </footer>
  </form>
}

// `shown_credit` is the name that the paragraph above is drawn with.
pub view ApproveForm(
  consultation_id: Str,
  number: Int,
  proposal: Proposal,
  decision: changes.watch<Proposal>,
  own_name: Str,
  shown_credit: Str,
  edit typed_credit: Text,
) {
  live is_approved = proposal.consent is :approved(_)

  fn approve(credit: Credit) {
    if proposal.consent is :declined(_) and not await means_to_approve() { return }
    await decision.decide(
      becomes: Proposal { ..proposal, consent: :approved(credit) },
      seen => await Server.approvals.approve(consultation_id, number, seen, credit),
    )
    toasts.show("Ngā mihi. You've approved this quotation.", kind: :success)
  }

  <form class="card" on.submit={await approve(form)}>
    if @is_approved {
      <h3>"You've approved this"</h3>
      <Field
        label="Name me as"
        hint="To change it, decline and approve again."
        value={shown_credit}
        readonly
      />
    } else {
      <h3>"Āe, you may quote me"</h3>
      <Field
        label="Name me as"
        hint="Leave this empty to be called “a contributor”."
        name="credit"
        value={edit @typed_credit}
      />
    }
    <footer>
      <button type="button" disabled={@is_approved} on.click={@typed_credit = own_name}>
        "Use my name"
      </button>
      <button class="primary" disabled={@is_approved}>"Approve"</button>
    </footer>
  </form>
}

fn means_to_approve() -> Bool {
  await dialog.confirm(
    "Approve this quotation after all?",
    detail: "You've declined it. If you approve it, staff can publish it, and any note that you left them is removed.",
    accept: "Approve it",
  )
}
