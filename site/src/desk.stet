// The frame around the screens where staff work on one consultation.
import router
import ../../src/consultations
import ./consultation_parts { StageBadge }
import ./layout { Layout }

pub view Desk(id: Text, children: view()) at "/desk/{id}" in Layout {
  live desk = await Server.consultations.for_staff(id)
  live consultation = @desk.consultation

  <title>{@consultation.details.title}</title>
  <div class="stack screen-only">
    <div class="row">
      <h1>{@consultation.details.title}</h1>
      <StageBadge consultation={@consultation}/>
    </div>
    <nav class="desk-nav" aria-label="This consultation">
      <DeskLink id={id} section="points">"Points"</DeskLink>
      <DeskLink id={id} section="themes">"Themes"</DeskLink>
      <DeskLink id={id} section="details">"Details"</DeskLink>
    </nav>
  </div>
  children()
}

view DeskLink(id: Str, section: Str, children: view()) {
  <a href="/desk/{id}/{section}" aria-current={if router.segments().get(2) == section { "page" }}>
    children()
  </a>
}
