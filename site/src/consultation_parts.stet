// Pieces of a consultation that several screens draw.
import editing { Draft }
import locale
import ../../src/consultations { Details, Overview, Wording }
import ./layout { Field, LongField }

// What a screen watches while someone raises a point or records one.
pub fn wording_of(consultation: Overview) -> Wording {
  Wording { title: consultation.details.title, question: consultation.details.question }
}

pub view StageBadge(consultation: Overview) {
  match consultation.stage {
    :open => <span class="badge success">
      "Open until {locale.date(consultation.details.last_day, :long)}"
    </span>
    :drafting => <span class="badge warning">"Report being written"</span>
    :published => <span class="badge primary">"Report published"</span>
  }
}

pub view DetailsFields(edit details: Draft<Details>, is_question_fixed: Bool = false) {
  <Field label="Title" value={edit @details.title} required readonly={is_question_fixed}/>
  <LongField
    label="What the council is asking"
    hint="The title and the question can't be changed once someone has raised a point."
    value={edit @details.question}
    required
    readonly={is_question_fixed}
  />
  <Field
    label="Last day to raise a point"
    hint="It closes at the end of that day, New Zealand time."
    type="date"
    value={edit @details.last_day}
    required
  />
}
