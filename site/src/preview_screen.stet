// Where staff take a last look at the report, and publish it.
import widgets/dialog
import ../../src/publishing
import ./changes
import ./desk { Desk }
import ./point_parts { not_confirmed }
import ./report_screen { ReportPages, unconfirmed_count }

view PreviewScreen(id: Text) at "/desk/{id}/report" in Desk {
  live preview = await Server.publishing.preview(id)
  live decision = changes.watch(
    @preview.version,
    "The report has changed since you opened it. Read it again before you publish.",
  )

  <div class="card row screen-only">
    if @preview.report.published_on is not none {
      <p>"This report has been published, and can't be changed."</p>
      <a class="button end" href="/reports/{id}">"Open the public page"</a>
    } else if @preview.is_ready {
      <p>"Everything is accounted for. This is exactly what the public will read."</p>
      <PublishButton
        unconfirmed={unconfirmed_count(@preview.report)}
        on.publish={await @decision.decide(seen => await Server.publishing.publish(id, seen))}
      />
    } else {
      <p>"This draft can't be published yet. Only approved quotations appear in it."</p>
      <a class="button end" href="/desk/{id}/checklist">"See what's left"</a>
    }
  </div>
  <ReportPages shown={@preview.report}/>
}

view PublishButton(unconfirmed: Int, on.publish) {
  live warning: Text = if unconfirmed > 0 {
    " {not_confirmed(unconfirmed)}, and it will say so."
  } else {
    ""
  }

  <button
    class="primary end"
    on.click={
      is_sure = await dialog.confirm(
        "Publish this report?",
        detail: "Anyone will be able to read it, and it can never be changed.{@warning}",
        accept: "Publish it",
      )
      if is_sure { await on.publish() }
    }
  >
    "Publish"
  </button>
}
