// The buttons that move the points that staff have ticked.
import calls
import icons { Icon }
import widgets/dialog
import widgets/menus
import ../../share/places { Place, Placed, Reason }
import ../../src/saved_rows { Title }
import ../../src/sorting { StaffPoint }
import ../../src/themes { ListedTheme }
import ./layout { Field, LongField, may_discard }

type Asking = no_question | reason | theme_title

pub view SortingBar(
  consultation_id: Str,
  selected: List<StaffPoint>,
  choices: [ListedTheme],
  on.moved,
) {
  live placed = selected.map(point => Placed(point.number, point.place, point.record?.confirmation))
  live decision = calls.deciding_on(@placed)
  var asking = Asking.no_question

  fn move_to(place: Place) {
    await Server.sorting.move(consultation_id, @decision.seen, place)
    await finish()
  }

  fn set_aside(reason: Reason) { await move_to(:set_aside(reason)) }

  fn move_to_new_theme(title: Title) {
    await Server.sorting.move_to_new_theme(consultation_id, @decision.seen, title)
    await finish()
  }

  fn cancel() {
    if await may_discard("sorting") { @asking = :no_question }
  }

  fn finish() {
    @asking = :no_question
    await on.moved()
  }

  <div class="card row sorting-bar">
    <p role="status">
      if selected.is_empty() {
        "Tick points to sort them."
      } else {
        <strong>"{selected.size.with_noun("point", "points")} ticked"</strong>
      }
    </p>
    <menus.Menu class="primary end" disabled={selected.is_empty()}>
      view label() { "Move to a theme" <Icon name={icons.chevron_down}/> }
      for theme in choices {
        <menus.MenuItem on.click={await move_to(:in_theme(theme.id))}>
          {theme.writing.title}
        </menus.MenuItem>
      }
      <menus.MenuItem on.click={@asking = :theme_title}>
        <Icon name={icons.plus}/>"A new theme…"
      </menus.MenuItem>
      <menus.MenuItem on.click={await move_to(:unsorted)}>
        <Icon name={icons.undo_2}/>"Back to not sorted"
      </menus.MenuItem>
    </menus.Menu>
    <button disabled={selected.is_empty()} on.click={@asking = :reason}>"Set aside…"</button>
  </div>
  match @asking {
    :no_question => {}
    :reason => <dialog.Dialog aria-label="Why set these aside?" on.close={await cancel()}>
      <form id="sorting" on.submit={await set_aside(form)}>
        <h2>"Set aside {selected.size.with_noun("point", "points")}"</h2>
        <LongField
          label="Reason"
          hint="The contributor sees this straight away, and it's printed in the report."
          name="reason"
          required
        />
        <footer>
          <button type="button" on.click={await cancel()}>"Cancel"</button>
          <button class="primary">"Set aside with this reason"</button>
        </footer>
      </form>
    </dialog.Dialog>
    :theme_title => <dialog.Dialog aria-label="A new theme" on.close={await cancel()}>
      <form id="sorting" on.submit={await move_to_new_theme(form)}>
        <h2>"A new theme"</h2>
        <Field label="Title" name="title" required/>
        <footer>
          <button type="button" on.click={await cancel()}>"Cancel"</button>
          <button class="primary">"Add it and move them"</button>
        </footer>
      </form>
    </dialog.Dialog>
  }
}
