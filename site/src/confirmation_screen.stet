// Where a speaker reads what staff recorded for them, and confirms, corrects or disowns it.
import editing { Draft }
import widgets/dialog
import widgets/toasts
import ../../src/confirming
import ../../src/consultations
import ../../src/points { NewPoint, OwnPoint }
import ./layout { Field, LongField, Narrow }
import ./own_point { OwnPointCard, awaits_confirmation }
import ./withdrawing { disown }

view ConfirmationScreen(id: Text, number: Int) at "/my-points/{id}/{number}/record" in Narrow {
  live consultation = await Server.consultations.one(id)
  live point = await Server.points.one_of_mine(id, number)

  <title>"A record of your words"</title>
  <div>
    <p class="eyebrow">"{@consultation.details.title} · Point {number}"</p>
    <h1>"A record of your words"</h1>
  </div>
  <OwnPointCard consultation={@consultation} point={@point} is_on_its_own_screen/>
  if awaits_confirmation(@consultation, @point) {
    <ConfirmationChoices consultation_id={id} point={@point}/>
  } else if @point.record?.is_confirmed == false {
    <p class="alert">
      "The report has been published, and says that this record wasn't confirmed."
    </p>
  }
  <a href="/my-points">"Back to my points"</a>
}

view ConfirmationChoices(consultation_id: Str, point: OwnPoint) {
  var is_correcting = false

  if @is_correcting {
    <CorrectionForm
      consultation_id={consultation_id}
      point={point}
      on.cancel={@is_correcting = false}
    />
  } else {
    <div class="card stack">
      <h3>"Is this what you said?"</h3>
      <div class="row">
        <button
          class="primary"
          on.click={
            await Server.confirming.confirm(consultation_id, point.number)
            toasts.show("Ngā mihi. You've confirmed this record.", kind: :success)
          }
        >
          "Confirm"
        </button>
        <button on.click={@is_correcting = true}>"Correct it"</button>
        <button on.click={await offer_to_disown(consultation_id, point.number)}>
          "This wasn't me"
        </button>
      </div>
    </div>
  }
  <p class="muted">
    "You can answer until the report is published. Once you've confirmed it, it's yours like any point that you raised, and can be withdrawn but not corrected. It can't be quoted before that, and afterwards only if you approve."
  </p>
}

view CorrectionForm(consultation_id: Str, point: OwnPoint, on.cancel) {
  var draft = Draft.of(NewPoint { text: point.text, speaks_for: point.speaks_for })

  <form
    class="card"
    edits={edit @draft}
    key={point.number}
    on.submit={
      await Server.confirming.correct(consultation_id, point.number, form)
      toasts.show("Ngā mihi. You've corrected and confirmed this record.", kind: :success)
    }
  >
    <h3>"Correct this record"</h3>
    <LongField
      label="What you said"
      hint="If you change the words, they replace staff's, and staff have to sort the point again."
      value={edit @draft.text}
      required
    />
    <Field
      label="Iwi, hapū, marae or group you speak for (optional)"
      value={edit @draft.speaks_for}
    />
    <footer>
      <button type="button" on.click={on.cancel()}>"Cancel"</button>
      <button class="primary">"Save and confirm"</button>
    </footer>
  </form>
}

fn offer_to_disown(consultation_id: Str, number: Int) {
  is_sure = await dialog.confirm(
    "Say that point {number} wasn't you?",
    detail: "You won't be able to read it again, and it can never be linked back to you. The report will still account for it.",
    accept: "It wasn't me",
    is_destructive: true,
  )
  if is_sure {
    await disown(consultation_id, number, is_on_its_own_screen: true)
  }
}
