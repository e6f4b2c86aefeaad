// The report's outline, where staff add themes and drag them into order.
import extra/sortable { Sortable }
import ../../src/consultations
import ../../src/themes { ListedTheme }
import ./desk { Desk }

view ThemesScreen(id: Text) at "/desk/{id}/themes" in Desk {
  live desk = await Server.consultations.for_staff(id)
  live saved = await Server.themes.list(id)
  live pending = Server.themes.move.pending_for(id)
  live shown = if @pending is some(move) {
    with_move(@saved, move.id, move.next_id)
  } else {
    @saved
  }

  if @desk.consultation.stage is :published {
    <ul class="list outline">
      for theme in @saved { <li><ThemeRow consultation_id={id} theme={theme}/></li> }
    </ul>
  } else {
    <NewThemeForm consultation_id={id}/>
    if @saved.is_empty() {
      <p class="empty">"There are no themes yet. Each one becomes a section of the report."</p>
    } else {
      <p class="muted">
        "Each theme is a section of the report. Open one to write it, or drag it to a new place."
      </p>
    }
    <Sortable
      class="outline"
      items={@shown}
      id={theme => theme.id}
      name={theme => theme.writing.title}
      label="Themes"
      by_handle_only
      on.move={Server.themes.move(id, value.id, value.before)}
    >
      view row(theme) { <ThemeRow consultation_id={id} theme={theme}/> }
    </Sortable>
  }
}

// This keeps a theme where it was dropped until the server has replied.
fn with_move(saved: [ListedTheme], id: Str, next_id: Text?) -> List<ListedTheme> {
  var shown = saved.filter(theme => theme.id != id)
  if saved.first_where(theme => theme.id == id) is some(moved) {
    shown.insert(shown.find_where(theme => next_id == theme.id) else shown.size, moved)
  }

  shown
}

view ThemeRow(consultation_id: Str, theme: ListedTheme) {
  <div class="row theme-row">
    <a href="/desk/{consultation_id}/themes/{theme.id}">{theme.writing.title}</a>
    <small class="muted">{counts_of(theme)}</small>
    if theme.has_response {
      <span class="badge success end">"Has a response"</span>
    } else {
      <span class="badge warning end">"Needs a response"</span>
    }
  </div>
}

fn counts_of(theme: ListedTheme) -> Text {
  points = theme.point_count.with_noun("point", "points")
  if theme.contributor_count == 0 { return points }
  "{points}, {theme.contributor_count.with_noun("contributor")}"
}

view NewThemeForm(consultation_id: Str) {
  <form
    class="row"
    on.submit={
      _ = await Server.themes.add(consultation_id, form)
      form.reset()
    }
  >
    <div>
      <input name="title" aria-label="New theme" placeholder="A new theme's title" required/>
    </div>
    <button class="primary">"Add theme"</button>
  </form>
}
