// One of a contributor's own points, and what became of it.
import locale
import widgets/dialog
import ../../src/consultations { Overview }
import ../../src/points { OwnPoint }

pub view OwnPointCard(consultation: Overview, point: OwnPoint) {
  live is_withdrawn = point.text.is_empty()

  <article class="card stack own-point" tabindex="-1">
    <div class="row">
      <strong>"Point {point.number}"</strong>
      <small class="muted">
        "Raised on {locale.date(point.raised_on, :long)}"
        if not point.speaks_for.is_blank() { " for {point.speaks_for}" }
      </small>
      if not @is_withdrawn and consultation.stage is not :published {
        <WithdrawButton consultation_id={consultation.id} number={point.number}/>
      }
    </div>
    if @is_withdrawn {
      <p>"You withdrew this point."</p>
    } else {
      <p class="prose voice">{point.text}</p>
    }
  </article>
}

view WithdrawButton(consultation_id: Str, number: Int) {
  <button
    class="ghost small end"
    aria-label="Withdraw point {number}"
    on.click={
      is_sure = await dialog.confirm(
        "Withdraw point {number}?",
        detail: "Your words and any quotation of them will be removed, and the report will list this number as withdrawn. You can't undo this.",
        accept: "Withdraw it",
        is_destructive: true,
      )
      if is_sure { await Server.points.withdraw(consultation_id, number) }
    }
  >
    "Withdraw"
  </button>
}
