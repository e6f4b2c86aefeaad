// A contributor's private account of where each of their points went.
import icons { Icon }
import ../../src/consultations { Overview }
import ../../src/points { Contribution }
import ./consultation_parts { StageBadge }
import ./layout { Narrow }
import ./own_point { OwnPointCard, awaits_confirmation }

view MyPoints() at "/my-points" in Narrow {
  live contributions = await Server.points.all_mine()

  <title>"My points"</title>
  <hgroup>
    <h1>"Where your kōrero went"</h1>
    <p><Icon name={icons.lock}/> " This page is private to you."</p>
  </hgroup>
  if @contributions.is_empty() {
    <div class="empty">
      <p>"You haven't raised a point yet."</p>
      <a href="/">"See what the council is asking"</a>
    </div>
  }
  for contribution in @contributions key contribution.consultation.id {
    <WaitingRequests contribution={contribution}/>
  }
  for contribution in @contributions key contribution.consultation.id {
    consultation = contribution.consultation
    <section class="stack">
      <div class="row">
        <h2><a href="/consultations/{consultation.id}">{consultation.details.title}</a></h2>
        <StageBadge consultation={consultation}/>
      </div>
      for point in contribution.points {
        <OwnPointCard consultation={consultation} point={point}/>
      }
    </section>
  }
}

view WaitingRequests(contribution: Contribution) {
  consultation = contribution.consultation

  for point in contribution.points if awaits_confirmation(consultation, point) {
    <RequestCard
      heading="Staff have recorded something that you said"
      consultation={consultation}
      number={point.number}
      subject="record"
      to="/my-points/{consultation.id}/{point.number}/record"
    />
  }
  for point in contribution.points if point.quotation?.current.consent == :waiting {
    <RequestCard
      heading="The council would like to quote you"
      consultation={consultation}
      number={point.number}
      subject="quotation"
      to="/my-points/{consultation.id}/{point.number}"
    />
  }
}

view RequestCard(heading: Str, consultation: Overview, number: Int, subject: Str, to: Href) {
  <div class="card row request">
    <div>
      <strong>{heading}</strong>
      <p>"{consultation.details.title}, point {number}"</p>
    </div>
    <a class="button primary end" href={to} aria-label="Read the {subject} of point {number}">
      "Read the {subject}"
    </a>
  </div>
}
