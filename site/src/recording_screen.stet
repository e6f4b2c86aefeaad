// Where staff record what was said at a hui or on paper, one point at a time.
import widgets/toasts
import ../../src/consultations { Wording }
import ../../src/people { Person }
import ../../src/recording { NewRecord }
import ./account_picker { AccountPicker }
import ./changes
import ./consultation_parts { wording_of }
import ./desk { Desk }
import ./layout { Field, LongField }

view RecordingScreen(id: Text) at "/desk/{id}/record" in Desk {
  live consultation = await Server.consultations.one(id)
  live everyone = await Server.people.list()
  live decision = changes.watch(
    wording_of(@consultation),
    "That wasn't saved, because this has changed since you opened it. Please check it and try again.",
  )

  if @consultation.stage is :published {
    <p class="empty">"The report has been published, so nothing more can be recorded."</p>
  } else {
    <div class="with-aside">
      <NewRecordForm consultation_id={id} decision={@decision} everyone={@everyone}/>
      <aside class="card stack">
        <h3>"What we asked"</h3>
        <p class="prose">{@consultation.details.question}</p>
        <p class="muted">
          "A record has to be answered like any point, and can't be quoted until its speaker confirms it. You can't change or remove one, so set a mistaken one aside."
        </p>
      </aside>
    </div>
  }
}

view NewRecordForm(consultation_id: Str, decision: changes.watch<Wording>, everyone: [Person]) {
  // Many points come from one hui, so the last record's occasion and day are the next one's
  // defaults.
  var occasion = ""
  var day = ""

  fn save(heard: NewRecord) {
    await decision.decide(seen => {
      number = await Server.recording.record(consultation_id, seen, heard)
      @occasion = heard.occasion
      @day = "{heard.day}"
      toasts.show("Recorded as point {number}.", kind: :success)
    })
  }

  // allow(unchecked-edit): this only adds, and its defaults are what was last typed in it.
  <form
    class="card"
    on.submit={
      await save(form)
      form.reset()
    }
  >
    <h2>"Record a point"</h2>
    <Field
      label="Occasion"
      hint="The hui or the letter that it's from. The occasion and the day are never public."
      name="occasion"
      value={@occasion}
      required
    />
    <Field label="Day" name="day" type="date" value={@day} required/>
    <LongField label="What they said" name="text" required/>
    <Field label="Speaker's name" name="speaker_name" autocomplete="off" required/>
    <Field label="Iwi, hapū, marae or group they speak for (optional)" name="speaks_for"/>
    <AccountPicker everyone={everyone} label="Speaker's account (optional)"/>
    <footer><button class="primary">"Record this point"</button></footer>
  </form>
}
