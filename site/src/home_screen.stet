// The first screen lists the consultations, for anyone. Staff open new ones from it.
import editing { Draft }
import icons { Icon }
import router
import ../../src/account
import ../../src/consultations { Details, Overview }
import ./consultation_parts { DetailsFields, StageBadge }
import ./layout { Layout, Narrow }

view Home() at "/" in Layout {
  live me = await Server.account.me()
  live all = await Server.consultations.list()
  live is_staff = @me?.is_staff == true

  if not @is_staff { <Welcome/> }
  <header>
    if @is_staff {
      <h1>"Consultations"</h1>
      <a class="button primary" href="/new"><Icon name={icons.plus}/>"New consultation"</a>
    } else {
      <h2>"Consultations"</h2>
    }
  </header>
  if @all.is_empty() {
    <p class="empty">"The council hasn't opened a consultation yet."</p>
  }
  <ul class="cards">
    for consultation in @all {
      <ConsultationCard consultation={consultation} is_staff={@is_staff}/>
    }
  </ul>
}

view Welcome() {
  <div class="welcome">
    <p class="eyebrow" lang="mi">"Nau mai, haere mai"</p>
    <h1>"Have your say, and see what becomes of it."</h1>
    <ul>
      <li>
        <Icon name={icons.list_checks}/>
        <strong>"Every point counts"</strong>
        "The report can't be published until each one is answered, or set aside with a reason."
      </li>
      <li>
        <Icon name={icons.quote}/>
        <strong>"Your words stay yours"</strong>
        "You're only quoted word for word, in a paragraph that you've read and approved."
      </li>
      <li>
        <Icon name={icons.route}/>
        <strong>"Follow your kōrero"</strong>
        "See privately where each of your points went, and what the council said."
      </li>
    </ul>
  </div>
}

view ConsultationCard(consultation: Overview, is_staff: Bool) {
  <li class="card stack">
    <div><StageBadge consultation={consultation}/></div>
    <h3>{consultation.details.title}</h3>
    <p class="muted clamped">{consultation.details.question}</p>
    <div class="row">
      if is_staff {
        <a
          class="button"
          href="/desk/{consultation.id}/points"
          aria-label="Work on {consultation.details.title}"
        >
          <Icon name={icons.pen_line}/>"Work on it"
        </a>
      }
      title = consultation.details.title
      if consultation.stage is :published {
        <a class="button" href="/reports/{consultation.id}" aria-label="Read the report on {title}">
          <Icon name={icons.book_open}/>"Read the report"
        </a>
      } else if consultation.stage is :open and not is_staff {
        <a
          class="button primary"
          href="/consultations/{consultation.id}"
          aria-label="Have your say on {title}"
        >
          "Have your say"
        </a>
      } else {
        <a
          class="button"
          href="/consultations/{consultation.id}"
          aria-label="See the question on {title}"
        >
          "See the question"
        </a>
      }
    </div>
  </li>
}

view NewConsultation() at "/new" in Narrow {
  live is_staff = await Server.account.is_staff()
  var draft = Draft<Details>.blank()

  <title>"New consultation"</title>
  <h1>"New consultation"</h1>
  if @is_staff {
    <form
      class="card"
      edits={edit @draft}
      key={1}
      on.submit={
        id = await Server.consultations.open(form)
        router.push("/desk/{id}/points")
      }
    >
      <DetailsFields details={edit @draft}/>
      <footer><button class="primary">"Open the consultation"</button></footer>
    </form>
  } else {
    <p>"Only council staff can open a consultation."</p>
  }
}
