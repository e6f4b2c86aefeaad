// Where a contributor reads a quotation in its paragraph, and approves or declines it.
import widgets/dialog
import widgets/toasts
import ../../share/excerpt
import ../../src/account
import ../../src/approvals
import ../../src/consultations
import ../../src/paragraphs { Proposal, Request }
import ../../src/points { OwnPoint }
import ../../src/saved_rows { Credit, Note }
import ./changes
import ./layout { Field, LongField, Narrow }
import ./quotation_parts { Changes, ConsentBadge, QuotedParagraph, Summary }

view ApprovalScreen(id: Text, number: Int) at "/my-points/{id}/{number}" in Narrow {
  live name = await Server.account.my_name()
  live consultation = await Server.consultations.one(id)
  live point = await Server.points.one_of_mine(id, number)
  live decision = changes.watch(
    @point.quotation?.current,
    "This has changed since you opened it. Please read it again before you answer.",
  )

  <title>"A quotation of your words"</title>
  <div>
    <p class="eyebrow">"{@consultation.details.title} · Point {number}"</p>
    <h1>"A quotation of your words"</h1>
  </div>
  if @point.quotation is some(request) {
    // The key has the form start again if they choose another name on another device.
    <Approval
      key={chosen_credit(request)}
      consultation_id={id}
      point={@point}
      request={request}
      decision={@decision}
      name={@name}
      is_published={@consultation.stage is :published}
    />
  } else {
    <p class="empty">"The council isn't asking to quote this point."</p>
  }
  <a href="/my-points">"Back to my points"</a>
}

view Approval(
  consultation_id: Str,
  point: OwnPoint,
  request: Request,
  decision: changes.watch<Proposal>,
  name: Str,
  is_published: Bool,
) {
  var typed_credit: Text = chosen_credit(request)
  live paragraph = request.current.paragraph
  live credit: Text = if request.current.consent is :approved(chosen) {
    chosen
  } else {
    @typed_credit
  }

  if request.earlier is some(earlier) {
    <div class="card stack">
      <p class="alert warning">
        if request.cancelled_by == :disabling {
          "Your approval was cancelled when your account was disabled, so staff are asking again."
        } else {
          "Staff changed this after you answered, so your answer no longer counts."
        }
      </p>
      if request.cancelled_by == :rewording or earlier.paragraph != @paragraph {
        <Changes before={earlier.paragraph} after={@paragraph}/>
      }
    </div>
  }
  <div class="card stack paper">
    <div class="row">
      <p class="eyebrow">"As it appears in the report"</p>
      <div class="end"><ConsentBadge request={request}/></div>
    </div>
    <h2>{@paragraph.heading}</h2>
    <Summary text={@paragraph.summary}/>
    <QuotedParagraph paragraph={@paragraph} credit={@credit}/>
  </div>
  <Source text={point.text} kept={request.kept}/>
  if is_published {
    <p class="alert">"The report has been published with this quotation, as you approved it."</p>
  } else {
    <Answers
      consultation_id={consultation_id}
      number={point.number}
      proposal={request.current}
      decision={decision}
      own_name={if point.speaks_for.is_blank() { name } else { "{name}, {point.speaks_for}" }}
      typed_credit={edit @typed_credit}
    />
  }
}

// Someone who chose not to be named mustn't be named just because they were asked again. That
// choice isn't kept once they decline or the quotation is removed, so a name is never assumed.
fn chosen_credit(request: Request) -> Text {
  if request.current.consent is :approved(credit) { return credit }
  if request.earlier?.consent is some(:approved(credit)) { return credit }
  ""
}

view Source(text: Str, kept: [Bool]) {
  <div class="stack">
    <p class="eyebrow">
      "What you wrote"
      if kept.has(false) { ", with the words left out struck through" }
    </p>
    <p class="prose voice source">
      for position, word in excerpt.words_of(text) key position {
        if kept.get(position) == true { "{word} " } else { <del class="muted">"{word} "</del> }
      }
    </p>
  </div>
}

view Answers(
  consultation_id: Str,
  number: Int,
  proposal: Proposal,
  decision: changes.watch<Proposal>,
  own_name: Str,
  edit typed_credit: Text,
) {
  live consent = proposal.consent
  live is_approved = @consent is :approved(_)
  live is_declined = @consent is :declined(_)

  fn approve(credit: Credit) {
    if @is_declined and not await means_to_approve() { return }
    await decision.decide(
      becomes: Proposal { ..proposal, consent: :approved(credit) },
      seen => await Server.approvals.approve(consultation_id, number, seen, credit),
    )
    toasts.show("Ngā mihi. You've approved this quotation.", kind: :success)
  }

  fn decline(note: Note) {
    await decision.decide(
      becomes: Proposal { ..proposal, consent: :declined(note) },
      seen => await Server.approvals.decline(consultation_id, number, seen, note),
    )
    toasts.show("You've declined, so this can't be published.")
  }

  // Both forms stay once one has been sent, so that a second press lands on a disabled button.
  <div class="answers">
    <form class="card" on.submit={await approve(form)}>
      <h3>
        if @is_approved { "You've approved this" } else { "Āe, you may quote me" }
      </h3>
      if @consent is :approved(chosen) {
        <Field
          label="Name me as"
          hint="To change it, decline and approve again."
          value={chosen}
          readonly
        />
      } else {
        <Field
          label="Name me as"
          hint="Leave this empty to be called “a contributor”."
          name="credit"
          value={edit @typed_credit}
        />
      }
      <footer>
        <button type="button" disabled={@is_approved} on.click={@typed_credit = own_name}>
          "Use my name"
        </button>
        <button class="primary" disabled={@is_approved}>"Approve"</button>
      </footer>
    </form>
    <form class="card" on.submit={await decline(form)}>
      <h3>
        match @consent {
          :waiting => "Kāo, not like this"
          :approved(_) => "Changed your mind?"
          :declined(_) => "You've declined this"
        }
      </h3>
      if @consent is :declined(note) {
        <LongField label="Tell staff why (optional)" value={note} readonly/>
      } else {
        <LongField label="Tell staff why (optional)" name="note"/>
      }
      <footer class="keep-left"><button disabled={@is_declined}>"Decline"</button></footer>
    </form>
  </div>
  <p class="muted">
    "Your point has to be accounted for either way. You can change your answer until the report is published, but not afterwards. If staff change the quotation, its paragraph, or the heading or summary above it, they have to ask you again."
  </p>
}

fn means_to_approve() -> Bool {
  await dialog.confirm(
    "Approve this quotation after all?",
    detail: "You've declined it. If you approve it, staff can publish it, and any note that you left them is removed.",
    accept: "Approve it",
  )
}
