// One of a contributor's own points, and what became of it.
import icons { Icon }
import locale
import widgets/dialog
import ../../src/confirming
import ../../src/consultations { Overview }
import ../../src/points { Outcome, OwnPoint }
import ./point_parts { ConfirmationBadge }
import ./quotation_parts { ConsentBadge }

pub fn awaits_confirmation(consultation: Overview, point: OwnPoint) -> Bool {
  point.record?.is_confirmed == false and consultation.stage is not :published
}

pub view OwnPointCard(
  consultation: Overview,
  point: OwnPoint,
  links_to_record: Bool = true,
  on.disowned,
) {
  live is_withdrawn = point.outcome is :withdrawn

  <article class="card stack own-point" tabindex="-1">
    <div class="row">
      <strong>"Point {point.number}"</strong>
      <small class="muted">
        if point.record is some(record) {
          "Said on {locale.date(record.day, :long)}"
        } else {
          "Raised on {locale.date(point.raised_on, :long)}"
        }
        if not point.speaks_for.is_blank() { " for {point.speaks_for}" }
      </small>
      if awaits_confirmation(consultation, point) {
        <WithdrawRecordButton
          consultation_id={consultation.id}
          number={point.number}
          on.disowned={await on.disowned()}
        />
      } else if not @is_withdrawn and consultation.stage is not :published {
        <WithdrawButton consultation_id={consultation.id} number={point.number}/>
      }
    </div>
    if not @is_withdrawn { <p class="prose voice">{point.text}</p> }
    if point.record is some(record) {
      <div class="row record-note">
        <span>"Staff's record, made by {record.recorder}. Occasion: {record.occasion}"</span>
        <ConfirmationBadge is_confirmed={record.is_confirmed}/>
        if links_to_record and awaits_confirmation(consultation, point) {
          <a
            class="end"
            href="/my-points/{consultation.id}/{point.number}/record"
            aria-label="Answer the record of point {point.number}"
          >
            "Confirm or correct it"
          </a>
        }
      </div>
    }
    <OutcomeNote outcome={point.outcome} is_final={consultation.stage is :published}/>
    if point.quotation is some(request) {
      <div class="row">
        <Icon name={icons.quote}/>
        "A quotation from this point"
        <ConsentBadge request={request}/>
        <a
          class="end"
          href="/my-points/{consultation.id}/{point.number}"
          aria-label="See the quotation of point {point.number}"
        >
          "See the quotation"
        </a>
      </div>
    }
  </article>
}

view OutcomeNote(outcome: Outcome, is_final: Bool) {
  <div class="outcome">
    match outcome {
      :unsorted => {
        <Icon name={icons.inbox}/>
        <strong>"Received"</strong>
        <p>"Staff haven't sorted this point yet."</p>
      }
      :unanswered(theme_title) => {
        <Icon name={icons.hourglass}/>
        <strong>"Grouped under “{theme_title}”"</strong>
        <p>"The council hasn't responded yet."</p>
      }
      :answered(theme_title, response) => {
        <Icon name={icons.circle_check} class="success"/>
        <strong>
          "{if is_final { "Answered" } else { "Draft answer" }} under “{theme_title}”"
        </strong>
        <p>{response}</p>
      }
      :set_aside(reason) => {
        <Icon name={icons.corner_down_right}/>
        <strong>
          if is_final { "Set aside" } else { "Set aside in the draft" }
        </strong>
        <p>{reason}</p>
      }
      :withdrawn => {
        <Icon name={icons.undo_2}/>
        <strong>"Withdrawn"</strong>
        <p>"You withdrew this point."</p>
      }
    }
  </div>
}

view WithdrawButton(consultation_id: Str, number: Int) {
  <button
    class="ghost small end"
    aria-label="Withdraw point {number}"
    on.click={
      is_sure = await dialog.confirm(
        "Withdraw point {number}?",
        detail: "Your words and any quotation of them will be removed, and the report will list this number as withdrawn. You can't undo this.",
        accept: "Withdraw it",
        is_destructive: true,
      )
      if is_sure { await Server.points.withdraw(consultation_id, number) }
    }
  >
    "Withdraw"
  </button>
}

// The record may have been linked to them by mistake, and then its words are someone else's.
view WithdrawRecordButton(consultation_id: Str, number: Int, on.disowned) {
  var is_asking = false

  <button class="ghost small end" aria-label="Withdraw point {number}" on.click={@is_asking = true}>
    "Withdraw"
  </button>
  if @is_asking {
    <dialog.AlertDialog
      class="withdraw-record"
      aria-label="Withdraw point {number}?"
      on.close={@is_asking = false}
    >
      <h2>"Withdraw point {number}?"</h2>
      <p>
        "Staff recorded this, and withdrawing erases it for everyone. Only the person who said it should withdraw it."
      </p>
      <p class="muted">
        "If it wasn't you, say so. It will leave your screens, and staff will keep it for the report. You can't undo either choice."
      </p>
      <footer>
        <button on.click={@is_asking = false}>"Cancel"</button>
        <button
          on.click={
            await Server.confirming.disown(consultation_id, number)
            await on.disowned()
          }
        >
          "This wasn't me"
        </button>
        <button class="danger" on.click={await Server.points.withdraw(consultation_id, number)}>
          "I said this, withdraw it"
        </button>
      </footer>
    </dialog.AlertDialog>
  }
}
