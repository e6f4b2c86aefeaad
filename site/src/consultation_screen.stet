// One consultation as a contributor sees it: the question, a form for a point, and their points.
import widgets/toasts
import ../../src/account
import ../../src/consultations { Overview, Wording }
import ../../src/points { NewPoint }
import ./changes
import ./consultation_parts { StageBadge, wording_of }
import ./layout { Field, LongField, Narrow }
import ./own_point { OwnPointCard }

view ConsultationScreen(id: Text) at "/consultations/{id}" in Narrow {
  live me = await Server.account.me()
  live consultation = await Server.consultations.one(id)
  live decision = changes.watch(
    wording_of(@consultation),
    "The question has changed since you opened it. Please read it again before you answer.",
  )

  <title>{@consultation.details.title}</title>
  <div class="stack">
    <div><StageBadge consultation={@consultation}/></div>
    <h1>{@consultation.details.title}</h1>
    <p class="prose">{@consultation.details.question}</p>
  </div>
  match @consultation.stage {
    :open => if @me is none {
      <div>
        <a class="button primary" href="/sign-in?consultation={id}">"Sign in to have your say"</a>
      </div>
    } else {
      <NewPointForm consultation_id={id} decision={@decision}/>
    }
    :published => <div><a class="button primary" href="/reports/{id}">"Read the report"</a></div>
    :drafting => <p class="alert">"This consultation has closed, so it isn't taking new points."</p>
  }
  if @me is not none { <OwnPoints consultation={@consultation}/> }
}

view NewPointForm(consultation_id: Str, decision: changes.watch<Wording>) {
  fn raise(point: NewPoint) {
    await decision.decide(seen => {
      number = await Server.points.raise(consultation_id, seen, point)
      toasts.show(
        "Ngā mihi. That's point {number}, and the report has to account for it.",
        kind: :success,
      )
    })
  }

  <form
    class="card"
    on.submit={
      await raise(form)
      form.reset()
    }
  >
    <h2>"Raise a point"</h2>
    <LongField
      label="Your point"
      hint="Write in te reo Māori or English. Send each point separately, so that each gets an answer. Council staff will see it with your name, and it's only quoted if you approve."
      name="text"
      required
    />
    <Field label="Iwi, hapū, marae or group you speak for (optional)" name="speaks_for"/>
    <footer><button class="primary">"Send this point"</button></footer>
  </form>
}

view OwnPoints(consultation: Overview) {
  live own = Server.points.mine(consultation.id)

  if @own is some(own) and not own.is_empty() {
    <h2>"Your points"</h2>
    for point in own {
      <OwnPointCard consultation={consultation} point={point}/>
    }
  }
}
