// What's left to do before a report can be published.
import icons { Icon }
import ../../src/publishing
import ../../src/sorting { StaffPoint }
import ./desk { Desk }
import ./point_parts { StandingBadge, not_confirmed }
import ./quotation_parts { ConsentBadge }

view ChecklistScreen(id: Text) at "/desk/{id}/checklist" in Desk {
  live checklist = await Server.publishing.checklist(id)

  <div class="stack checklist">
    <Check
      title="Every point is answered, or set aside with a reason"
      is_met={@checklist.unanswered.is_empty()}
    >
      <ul class="list unanswered">
        for point in @checklist.unanswered {
          <Outstanding consultation_id={id} point={point} text={point.text}>
            <StandingBadge standing={point.standing}/>
          </Outstanding>
        }
      </ul>
    </Check>
    <Check title="Every quotation is approved" is_met={@checklist.unapproved.is_empty()}>
      <p class="muted">
        "Reword or remove one that's declined, or that its contributor doesn't answer."
      </p>
      <ul class="list unapproved">
        for point in @checklist.unapproved {
          request = point.quotation else continue
          <Outstanding
            consultation_id={id}
            point={point}
            text="“{request.current.paragraph.quoted}”"
          >
            if @checklist.waiting_on_disabled.has(point.number) {
              <span class="badge danger">"Their account is disabled"</span>
            }
            <ConsentBadge request={request}/>
          </Outstanding>
        }
      </ul>
    </Check>
    <Check title="The consultation has closed" is_met={not @checklist.is_open}>
      <p class="muted">
        "People can still raise points. Wait for the last day to pass, or "
        <a href="/desk/{id}/details">"close it early"</a> "."
      </p>
    </Check>
    if not @checklist.unconfirmed.is_empty() {
      <UnconfirmedRecords points={@checklist.unconfirmed}/>
    }
    <div><a class="button primary" href="/desk/{id}/report">"Read the report"</a></div>
  </div>
}

view Check(title: Str, is_met: Bool, children: view()) {
  <div class="card stack check">
    <div class="row">
      if is_met {
        <Icon name={icons.circle_check} class="success"/>
      } else {
        <Icon name={icons.circle_dashed} class="warning"/>
      }
      <h3>{title}</h3>
      <strong class="end verdict" class.success={is_met} class.warning={not is_met}>
        if is_met { "Done" } else { "Not yet" }
      </strong>
    </div>
    if not is_met { children() }
  </div>
}

view UnconfirmedRecords(points: [StaffPoint]) {
  <div class="card stack check">
    <div class="row">
      <Icon name={icons.triangle_alert} class="warning"/>
      <h3>{not_confirmed(points.size)}</h3>
      <strong class="end verdict warning">"Warning"</strong>
    </div>
    <p class="muted">
      "This doesn't hold the report up, but the report will say so, and nobody can confirm a record once it's published."
    </p>
    <ul class="list unconfirmed">
      for point in points {
        <li>
          <div><p>{point.text}</p><small>"Point {point.number}, from {point.author}"</small></div>
          if point.record?.account is none { <span class="badge">"No account"</span> }
        </li>
      }
    </ul>
  </div>
}

view Outstanding(consultation_id: Str, point: StaffPoint, text: Str, children: view()) {
  <li>
    <div><p>{text}</p><small>"Point {point.number}, from {point.author}"</small></div>
    children()
    if point.place is :in_theme(theme_id) {
      <a
        class="button small"
        href="/desk/{consultation_id}/themes/{theme_id}"
        aria-label="Open the theme of point {point.number}"
      >
        "Open theme"
      </a>
    } else {
      <a
        class="button small"
        href="/desk/{consultation_id}/points"
        aria-label="Sort point {point.number}"
      >
        "Sort"
      </a>
    }
  </li>
}
