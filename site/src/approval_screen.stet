// Where a contributor reads a quotation in its paragraph, and approves or declines it.
import ../../share/excerpt
import ../../src/account
import ../../src/consultations
import ../../src/paragraphs { Proposal, Request }
import ../../src/points { OwnPoint }
import ./changes
import ./consent_forms { ApproveForm, DeclineForm }
import ./layout { Narrow }
import ./quotation_parts { Changes, ConsentBadge, QuotedParagraph, Summary }

view ApprovalScreen(id: Text, number: Int) at "/my-points/{id}/{number}" in Narrow {
  live name = await Server.account.my_name()
  live consultation = await Server.consultations.one(id)
  live point = await Server.points.one_of_mine(id, number)
  live decision = changes.watch(
    @point.quotation?.current,
    "This has changed since you opened it. Please read it again before you answer.",
  )

  <title>"A quotation of your words"</title>
  <div>
    <p class="eyebrow">"{@consultation.details.title} · Point {number}"</p>
    <h1>"A quotation of your words"</h1>
  </div>
  if @point.quotation is some(request) {
    // The key has the form start again if they choose another name on another device.
    <Approval
      key={chosen_credit(request)}
      consultation_id={id}
      point={@point}
      request={request}
      decision={@decision}
      name={@name}
      is_published={@consultation.stage is :published}
    />
  } else {
    <p class="empty">"The council isn't asking to quote this point."</p>
  }
  <a href="/my-points">"Back to my points"</a>
}

view Approval(
  consultation_id: Str,
  point: OwnPoint,
  request: Request,
  decision: changes.watch<Proposal>,
  name: Str,
  is_published: Bool,
) {
  var typed_credit: Text = chosen_credit(request)
  live paragraph = request.current.paragraph
  live shown_credit: Text = approved_credit(request.current) else @typed_credit

  if request.earlier is some(earlier) {
    <div class="card stack">
      <p class="alert warning">
        if request.cancelled_by == :disabling {
          "Your approval was cancelled when your account was disabled, so staff are asking again."
        } else {
          "Staff changed this after you answered, so your answer no longer counts."
        }
      </p>
      if request.cancelled_by == :rewording or earlier.paragraph != @paragraph {
        <Changes before={earlier.paragraph} after={@paragraph}/>
      }
    </div>
  }
  <div class="card stack paper">
    <div class="row">
      <p class="eyebrow">"As it appears in the report"</p>
      <div class="end"><ConsentBadge request={request}/></div>
    </div>
    <h2>{@paragraph.heading}</h2>
    <Summary text={@paragraph.summary}/>
    <QuotedParagraph paragraph={@paragraph} credit={@shown_credit}/>
  </div>
  <Source text={point.text} kept={request.kept}/>
  if is_published {
    <p class="alert">"The report has been published with this quotation, as you approved it."</p>
  } else {
    <div class="consent-forms">
      <DeclineForm
        consultation_id={consultation_id}
        number={point.number}
        proposal={request.current}
        decision={decision}
      />
      <ApproveForm
        consultation_id={consultation_id}
        number={point.number}
        proposal={request.current}
        decision={decision}
        own_name={if point.speaks_for.is_blank() { name } else { "{name}, {point.speaks_for}" }}
        shown_credit={@shown_credit}
        typed_credit={edit @typed_credit}
      />
    </div>
    <p class="muted">
      "Your point has to be accounted for either way. You can change your answer until the report is published, but not afterwards. If staff change the quotation, its paragraph, or the heading or summary above it, they have to ask you again."
    </p>
  }
}

// Someone who chose not to be named mustn't be named just because they were asked again. That
// choice isn't kept once they decline or the quotation is removed, so a name is never assumed.
fn chosen_credit(request: Request) -> Text {
  approved_credit(request.current) else approved_credit(request.earlier) else ""
}

fn approved_credit(proposal: Proposal?) -> Text? {
  some(:approved(credit)) = proposal?.consent else return none
  credit
}

view Source(text: Str, kept: [Bool]) {
  <div class="stack">
    <p class="eyebrow">
      "What you wrote"
      if kept.has(false) { ", with the words left out struck through" }
    </p>
    <p class="prose voice source">
      for position, word in excerpt.words_of(text) key position {
        if kept.get(position) == true { "{word} " } else { <del class="muted">"{word} "</del> }
      }
    </p>
  </div>
}
