// A quotation as staff see it in its theme, with the contributor's consent.
import calls
import widgets/dialog
import ../../src/paragraphs { Proposal, Request }
import ../../src/quoting
import ../../src/sorting { StaffPoint }
import ./quotation_editor { credit_to_come }
import ./quotation_parts { ConsentBadge, QuotedParagraph }

pub view QuotationCard(
  consultation_id: Str,
  point: StaffPoint,
  request: Request,
  may_change: Bool,
  on.reword,
) {
  live consent = request.current.consent
  live credit: Text = if @consent is :approved(chosen) { chosen } else { credit_to_come }

  <article class="card stack quotation-card">
    <div class="row">
      <strong>"From point {point.number}"</strong>
      <ConsentBadge request={request}/>
      if may_change {
        <button
          class="ghost small end"
          aria-label="Edit the quotation of point {point.number}"
          on.click={on.reword()}
        >
          "Edit"
        </button>
        <RemoveButton
          consultation_id={consultation_id}
          number={point.number}
          proposal={request.current}
        />
      }
    </div>
    <QuotedParagraph paragraph={request.current.paragraph} credit={@credit}/>
    if @consent is :declined(note) {
      <p class="alert danger">
        if note.is_blank() {
          "{point.author} declined this."
        } else {
          "{point.author} says: {note}"
        }
      </p>
    }
  </article>
}

view RemoveButton(consultation_id: Str, number: Int, proposal: Proposal) {
  live decision = calls.deciding_on(proposal)

  <button
    class="ghost small"
    aria-label="Remove the quotation of point {number}"
    on.click={
      is_sure = await dialog.confirm(
        "Remove this quotation and its paragraph?",
        detail: "The point stays in its theme.",
        accept: "Remove it",
        is_destructive: true,
      )
      if is_sure {
        await Server.quoting.remove(consultation_id, number, @decision.seen)
      }
    }
  >
    "Remove"
  </button>
}
