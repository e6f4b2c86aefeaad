// Pieces of a point that several screens draw.
import ../../src/progress { Standing }
import ../../src/sorting { StaffPoint }

pub table standing_label(standing: Standing) -> Str {
  :unsorted   => "Not sorted"
  :unanswered => "No response yet"
  :answered   => "Answered"
  :set_aside  => "Set aside"
  :withdrawn  => "Withdrawn"
}

pub view StandingBadge(standing: Standing) {
  <span
    class="badge"
    class.success={standing is :answered}
    class.warning={standing is :unsorted | :unanswered}
  >
    {standing_label(standing)}
  </span>
}

pub fn confirmation_label(is_confirmed: Bool) -> Str {
  if is_confirmed { "Confirmed" } else { "Not confirmed" }
}

pub fn not_confirmed(count: Int) -> Text {
  "{count.with_noun("record isn't", "records aren't")} confirmed"
}

pub view ConfirmationBadge(is_confirmed: Bool) {
  <span class="badge" class.success={is_confirmed} class.warning={not is_confirmed}>
    {confirmation_label(is_confirmed)}
  </span>
}

pub view PointCard(point: StaffPoint, children: view()) {
  <article class="card stack staff-point">
    <div class="row">
      <strong>"Point {point.number}"</strong>
      <small class="muted">
        {point.author}
        if not point.speaks_for.is_blank() { ", for {point.speaks_for}" }
      </small>
    </div>
    <p class="prose voice">{point.text}</p>
    children()
  </article>
}
