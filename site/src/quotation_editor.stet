// Where staff choose the words to quote, and write the paragraph around them.
import editing { Draft }
import widgets/dialog
import ../../share/excerpt
import ../../src/paragraphs { Paragraph }
import ../../src/quoting
import ../../src/sorting { StaffPoint }
import ./layout { LongField, may_discard }
import ./quotation_parts { QuotedParagraph, Summary }

// This stands for the contributor's name until they've said how they want to be credited.
pub const credit_to_come = "name as they choose"

pub view QuotationEditor(consultation_id: Str, point: StaffPoint, summary: Str, on.close) {
  var draft = Draft.of(point.passage)
  live kept = @draft.kept.map(is_kept => is_kept.value() == true)
  live preview = Paragraph {
    heading: point.theme_title,
    summary,
    lead_in: @draft.lead_in.text(),
    quoted: excerpt.quote(point.text, @kept) else "",
    follow_on: @draft.follow_on.text(),
  }

  fn cancel() {
    if await may_discard("quotation") { await on.close() }
  }

  <dialog.AlertDialog
    class="quotation-editor"
    aria-label="Quote point {point.number}"
    on.close={await cancel()}
  >
    <form
      id="quotation"
      edits={edit @draft}
      key={point.number}
      on.submit={
        await Server.quoting.save(consultation_id, point.number, form)
        on.close()
      }
    >
      <h2>"Quote {point.author}, from point {point.number}"</h2>
      if point.quotation?.current.consent is some(:approved(_)) {
        <p class="alert warning">
          "{point.author} has approved this. Any change cancels that approval."
        </p>
      }
      <LongField label="Before the quotation" value={edit @draft.lead_in} required/>
      <WordPicker
        words={excerpt.words_of(point.text)}
        kept={@kept}
        on.choose={
          for position in value.first..=value.last { @draft.kept[position].set(value.is_kept) }
        }
      />
      <LongField label="After the quotation (optional)" value={edit @draft.follow_on}/>
      <div class="stack preview">
        <p class="eyebrow">"What {point.author} will be asked to approve"</p>
        <h3>{@preview.heading}</h3>
        <Summary text={@preview.summary}/>
        <QuotedParagraph paragraph={@preview} credit={credit_to_come}/>
      </div>
      <footer>
        <button type="button" on.click={await cancel()}>"Cancel"</button>
        <button class="primary">"Ask for approval"</button>
      </footer>
    </form>
  </dialog.AlertDialog>
}

// A run of words to keep, or to leave out.
data Choice { first: Int, last: Int, is_kept: Bool }

view WordPicker(words: [Text], kept: [Bool], on.choose: Choice) {
  var last_pressed: Int? = none

  fn press(position: Int, extends: Bool) {
    from = if extends { @last_pressed else position } else { position }
    is_kept = kept.get(position) != true
    on.choose(Choice { first: min(from, position), last: max(from, position), is_kept })
    @last_pressed = position
  }

  fn choose_all(is_kept: Bool) {
    on.choose(Choice { first: 0, last: words.size - 1, is_kept })
  }

  <div class="field" role="group" aria-label="Words to quote">
    <div class="row">
      <strong>"Words to quote"</strong>
      <button type="button" class="ghost small end" on.click={choose_all(true)}>"Keep all"</button>
      <button type="button" class="ghost small" on.click={choose_all(false)}>
        "Leave all out"
      </button>
    </div>
    <div class="words">
      for position, word in words key position {
        <button
          type="button"
          class="plain"
          aria-pressed={kept.get(position) == true}
          on.click={press(position, event.shift)}
        >
          {word}
        </button>
      }
    </div>
    <small class="muted">
      "Click a word to keep it or leave it out, and shift-click another to do the same for all the words between. Omissions are marked for you."
    </small>
  </div>
}
