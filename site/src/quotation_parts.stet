// How a quotation is drawn. The contributor's screen and the report use the same views, so what
// is approved is what is published.
import extra/diff_view
import extra/prose_diff
import ../../share/texts { has_content }
import ../../src/paragraphs { Paragraph, Request }

pub view Summary(text: Str) {
  if not text.is_blank() { <p class="prose summary">{text}</p> }
}

pub view QuotedParagraph(paragraph: Paragraph, credit: Str) {
  <p class="prose quoted-paragraph">
    "{paragraph.lead_in} "
    <span class="quoted">"“{paragraph.quoted}”"</span>
    <span class="credit">" ({if has_content(credit) { credit } else { "a contributor" }})"</span>
    if not paragraph.follow_on.is_empty() { " {paragraph.follow_on}" }
  </p>
}

pub view ConsentBadge(request: Request) {
  match request.current.consent {
    :approved(_) => <span class="badge success">"Approved"</span>
    :declined(_) => <span class="badge danger">"Declined"</span>
    :waiting => <span class="badge warning">
      if request.earlier?.consent is some(:approved(_)) and request.cancelled_by == :rewording {
        "Changed, so needs approval again"
      } else {
        "Waiting for approval"
      }
    </span>
  }
}

pub view Changes(before: Paragraph, after: Paragraph) {
  <diff_view.Prose before={as_prose(before)} after={as_prose(after)} whole_text/>
}

fn as_prose(paragraph: Paragraph) -> List<prose_diff.Paragraph> {
  Paragraph { heading, summary, lead_in, quoted, follow_on } = paragraph
  prose_diff.from_text("{heading}\n{summary}\n{lead_in} “{quoted}” {follow_on}")
}
