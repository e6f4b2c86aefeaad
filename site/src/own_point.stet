// One of a contributor's own points, and what became of it.
import icons { Icon }
import locale
import ../../src/consultations { Overview }
import ../../src/points { OwnPoint }
import ../../src/progress { Outcome }
import ./point_parts { ConfirmationBadge }
import ./quotation_parts { ConsentBadge }
import ./withdrawing { WithdrawButton }

pub fn awaits_confirmation(consultation: Overview, point: OwnPoint) -> Bool {
  point.record?.is_confirmed == false and consultation.stage is not :published
}

pub view OwnPointCard(consultation: Overview, point: OwnPoint, is_on_its_own_screen: Bool = false) {
  live is_withdrawn = point.outcome is :withdrawn
  live is_to_confirm = awaits_confirmation(consultation, point)

  <article class="card stack own-point" tabindex="-1">
    <div class="row">
      <strong>"Point {point.number}"</strong>
      <small class="muted">
        if point.record is some(record) {
          "Said on {locale.date(record.day, :long)}"
        } else {
          "Raised on {locale.date(point.raised_on, :long)}"
        }
        if not point.speaks_for.is_blank() { " for {point.speaks_for}" }
      </small>
      if not @is_withdrawn and consultation.stage is not :published {
        <WithdrawButton
          consultation_id={consultation.id}
          number={point.number}
          is_to_confirm={@is_to_confirm}
          is_on_its_own_screen={is_on_its_own_screen}
        />
      }
    </div>
    if not @is_withdrawn { <p class="prose voice">{point.text}</p> }
    if point.record is some(record) {
      <div class="row record-note">
        <span>"Staff's record, made by {record.recorder}. Occasion: {record.occasion}"</span>
        <ConfirmationBadge is_confirmed={record.is_confirmed}/>
        if @is_to_confirm and not is_on_its_own_screen {
          <a
            class="end"
            href="/my-points/{consultation.id}/{point.number}/record"
            aria-label="Answer the record of point {point.number}"
          >
            "Confirm or correct it"
          </a>
        }
      </div>
    }
    <OutcomeNote outcome={point.outcome} is_final={consultation.stage is :published}/>
    if point.quotation is some(request) {
      <div class="row">
        <Icon name={icons.quote}/>
        "A quotation from this point"
        <ConsentBadge request={request}/>
        <a
          class="end"
          href="/my-points/{consultation.id}/{point.number}"
          aria-label="See the quotation of point {point.number}"
        >
          "See the quotation"
        </a>
      </div>
    }
  </article>
}

view OutcomeNote(outcome: Outcome, is_final: Bool) {
  <div class="outcome">
    match outcome {
      :unsorted => {
        <Icon name={icons.inbox}/>
        <strong>"Received"</strong>
        <p>"Staff haven't sorted this point yet."</p>
      }
      :unanswered(theme_title) => {
        <Icon name={icons.hourglass}/>
        <strong>"Grouped under “{theme_title}”"</strong>
        <p>"The council hasn't responded yet."</p>
      }
      :answered(theme_title, response) => {
        <Icon name={icons.circle_check} class="success"/>
        <strong>
          "{if is_final { "Answered" } else { "Draft answer" }} under “{theme_title}”"
        </strong>
        <p>{response}</p>
      }
      :set_aside(reason) => {
        <Icon name={icons.corner_down_right}/>
        <strong>
          if is_final { "Set aside" } else { "Set aside in the draft" }
        </strong>
        <p>{reason}</p>
      }
      :withdrawn => {
        <Icon name={icons.undo_2}/>
        <strong>"Withdrawn"</strong>
        <p>"You withdrew this point."</p>
      }
    }
  </div>
}
