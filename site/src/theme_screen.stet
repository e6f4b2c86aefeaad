// Where staff write one section of the report.
import calls
import editing { Draft }
import icons { Icon }
import router
import widgets/dialog
import widgets/toasts
import ../../src/consultations
import ../../src/themes { ListedTheme }
import ./desk { Desk }
import ./layout { Field, LongField }
import ./point_parts { PointCard }
import ./quotation_card { QuotationCard }
import ./quotation_editor { QuotationEditor }
import ../../src/sorting

view ThemeScreen(id: Text, theme_id: Text) at "/desk/{id}/themes/{theme_id}" in Desk {
  live desk = await Server.consultations.for_staff(id)
  live theme = await Server.themes.one(id, theme_id)
  live points = await Server.sorting.in_theme(id, theme_id)
  live is_published = @desk.consultation.stage is :published
  var quoting_number: Int? = none

  <header>
    <h2>{@theme.writing.title}</h2>
    if @points.is_empty() and not @is_published {
      <RemoveButton consultation_id={id} theme={@theme}/>
    }
  </header>
  <div class="with-aside">
    <div class="stack">
      <WritingForm consultation_id={id} theme={@theme} is_published={@is_published}/>
      <h3>"Quotations"</h3>
      if @points.all(point => point.quotation is none) {
        <p class="empty">"Nobody is quoted in this theme."</p>
      }
      for point in @points {
        request = point.quotation else continue
        <QuotationCard
          consultation_id={id}
          point={point}
          request={request}
          may_change={not @is_published}
          on.reword={@quoting_number = point.number}
        />
      }
    </div>
    <aside class="stack" aria-label="The points in this theme">
      if @points.is_empty() {
        <p class="empty">"No points have been moved to this theme yet."</p>
      }
      for point in @points {
        <PointCard point={point}>
          if point.record?.confirmation.is_confirmed == false {
            <p class="muted">
              "Recorded by staff, and can't be quoted unless its speaker confirms it."
            </p>
          } else if point.quotation is none and not @is_published {
            <div>
              <button
                class="small"
                aria-label="Quote point {point.number}"
                on.click={@quoting_number = point.number}
              >
                <Icon name={icons.quote}/>"Quote this"
              </button>
            </div>
          }
        </PointCard>
      }
    </aside>
  </div>
  if @points.first_where(point => @quoting_number == point.number) is some(point) {
    <QuotationEditor
      key={point.number}
      consultation_id={id}
      point={point}
      summary={@theme.writing.summary}
      on.close={@quoting_number = none}
    />
  }
}

view WritingForm(consultation_id: Str, theme: ListedTheme, is_published: Bool) {
  var draft = Draft.of(theme.writing)

  <form
    class="card"
    edits={edit @draft}
    key={theme.id}
    on.submit={
      await Server.themes.write(consultation_id, theme.id, form)
      toasts.show("Saved", kind: :success)
    }
  >
    <Field
      label="Heading"
      hint="Changing the heading cancels the approval of every quotation under it."
      value={edit @draft.title}
      required
      readonly={is_published}
    />
    <LongField
      label="What we heard"
      hint="Sum up these points in the council's own words. Changing this summary cancels the approval of every quotation under it."
      value={edit @draft.summary}
      readonly={is_published}
    />
    <LongField
      label="The council's response"
      hint="This has to answer every point in the theme. The people who raised them can read it, marked as a draft, as soon as it's saved."
      value={edit @draft.response}
      readonly={is_published}
    />
    if not is_published { <footer><button class="primary">"Save"</button></footer> }
  </form>
}

view RemoveButton(consultation_id: Str, theme: ListedTheme) {
  live decision = calls.deciding_on(theme.writing)

  <button
    class="ghost"
    on.click={
      if await dialog.confirm(
        "Remove “{theme.writing.title}”?",
        accept: "Remove it",
        is_destructive: true,
      ) {
        await Server.themes.remove(consultation_id, theme.id, @decision.seen)
        router.replace("/desk/{consultation_id}/themes")
      }
    }
  >
    "Remove this theme"
  </button>
}
