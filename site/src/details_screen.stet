// Where staff correct a consultation, extend it, or close it early.
import editing { Draft }
import widgets/dialog
import widgets/toasts
import ../../src/consultations { DeskOverview }
import ./consultation_parts { DetailsFields }
import ./desk { Desk }

view DetailsScreen(id: Text) at "/desk/{id}/details" in Desk {
  live desk = await Server.consultations.for_staff(id)

  if @desk.consultation.stage is :published {
    <p class="prose">{@desk.consultation.details.question}</p>
  } else {
    <div class="with-aside">
      <DetailsForm desk={@desk}/>
      <aside class="card stack">
        if @desk.consultation.stage is :open {
          <h3>"Taking points"</h3>
          <p>
            "Share "
            <a href="/consultations/{id}">"the public page"</a>
            " with the people you're consulting."
          </p>
          <p>"The report can't be published until the consultation has closed."</p>
          <CloseButton id={id}/>
        } else {
          <h3>"Closed"</h3>
          <p>"To take points again, choose a later last day."</p>
        }
      </aside>
    </div>
  }
}

view DetailsForm(desk: DeskOverview) {
  var draft = Draft.of(desk.consultation.details)

  <form
    class="card"
    edits={edit @draft}
    key={desk.consultation.id}
    on.submit={
      await Server.consultations.change(desk.consultation.id, form)
      toasts.show("Saved", kind: :success)
    }
  >
    <DetailsFields details={edit @draft} is_question_fixed={desk.point_count > 0}/>
    <footer><button class="primary">"Save"</button></footer>
  </form>
}

view CloseButton(id: Str) {
  <button
    on.click={
      is_sure = await dialog.confirm(
        "Close this consultation early?",
        detail: "People who were counting on the advertised day won't be able to raise their points.",
        accept: "Close it now",
      )
      if is_sure { await Server.consultations.close_now(id) }
    }
  >
    "Close early"
  </button>
}
