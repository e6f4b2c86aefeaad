// The frame around the screens where staff work on one consultation.
import router
import ../../src/consultations
import ./consultation_parts { StageBadge }
import ./layout { Layout }

pub view Desk(id: Text, children: view()) at "/desk/{id}" in Layout {
  live desk = await Server.consultations.for_staff(id)
  live consultation = @desk.consultation

  <title>{@consultation.details.title}</title>
  <div class="stack screen-only">
    <div class="row desk-heading">
      <div>
        <h1>{@consultation.details.title}</h1>
        <StageBadge consultation={@consultation}/>
      </div>
      <div class="meters">
        <Meter
          label="Points accounted for"
          total={@desk.point_count}
          left={@desk.unanswered_count}
        />
        <Meter
          label="Quotations approved"
          total={@desk.quotation_count}
          left={@desk.unapproved_count}
        />
      </div>
    </div>
    <nav class="desk-nav" aria-label="This consultation">
      <DeskLink id={id} section="points">"Points"</DeskLink>
      <DeskLink id={id} section="record">"Record"</DeskLink>
      <DeskLink id={id} section="themes">"Themes"</DeskLink>
      <DeskLink id={id} section="checklist">"What's left"</DeskLink>
      <DeskLink id={id} section="report">"Report"</DeskLink>
      <DeskLink id={id} section="details">"Details"</DeskLink>
    </nav>
  </div>
  children()
}

view Meter(label: Str, total: Int, left: Int) {
  <div class="meter">
    <small class="muted">{label}</small>
    <strong>"{total - left} of {total}"</strong>
    <progress aria-label={label} value={total - left} max={max(total, 1)}></progress>
  </div>
}

view DeskLink(id: Str, section: Str, children: view()) {
  <a href="/desk/{id}/{section}" aria-current={if router.segments().get(2) == section { "page" }}>
    children()
  </a>
}
