// The report, as the public reads it and as staff preview it.
import fields
import icons { Icon }
import locale
import extra/data_table
import ../../share/confirmation { Recorded }
import ../../share/counting { fewest_counted }
import ../../src/account
import ../../src/points
import ../../src/progress { Standing }
import ../../src/report { Entry, Report, Section }
import ./layout { Layout }
import ./point_parts { standing_label }
import ./quotation_parts { QuotedParagraph, Summary }

view ReportScreen(id: Text) at "/reports/{id}" in Layout {
  live published = await Server.report.published(id)
  live own_numbers = await Server.points.my_numbers(id)

  <title>"{@published.title}: consultation report"</title>
  if not @own_numbers.is_empty() {
    <div class="card row request report screen-only">
      <Icon name={icons.lock}/>
      <p>"You raised {numbered(@own_numbers)}. Only you see this note."</p>
      <a class="end" href="/consultations/{id}">"See what became of your kōrero"</a>
    </div>
  }
  <ReportPages shown={@published}/>
}

pub view ReportPages(shown: Report) {
  <article class="card paper report">
    <div class="stack">
      <p class="eyebrow">"Consultation report"</p>
      <h1>{shown.title}</h1>
      <p class="muted dates">
        if shown.published_on is some(day) {
          "Published on {locale.date(day, :long)}. "
        } else {
          "A draft. "
        }
        "Last day to raise a point: {locale.date(shown.last_day, :long)}."
      </p>
    </div>
    <div><Totals shown={shown}/></div>
    <div class="stack">
      <h2 class="eyebrow">"What we asked"</h2>
      <p class="prose">{shown.question}</p>
      <p class="muted">
        "Each quotation is word for word, with […] where words are left out. The person quoted approved it in the paragraph where it appears, and chose how to be named. A contributor may be counted under more than one theme."
      </p>
    </div>
    for section in shown.sections key section.title { <ThemeSection section={section}/> }
    <section class="stack">
      <h2>"Every point raised"</h2>
      <Register entries={shown.register}/>
    </section>
  </article>
}

view Totals(shown: Report) {
  live final_standings: List<Standing> = [:answered, :set_aside, :withdrawn]
  live record_count = shown.register.count(entry => entry.recorded is not none)

  <dl class="totals">
    <div>
      <dt>"Contributors"</dt>
      <dd>
        if shown.contributor_count is some(count) {
          "{count}"
        } else {
          "Fewer than {fewest_counted}"
        }
      </dd>
    </div>
    <div><dt>"Points raised"</dt><dd>"{shown.register.size}"</dd></div>
    for standing in @final_standings {
      <div>
        <dt>{standing_label(standing)}</dt>
        <dd>"{shown.register.count(entry => entry.standing == standing)}"</dd>
      </div>
    }
  </dl>
  if @record_count > 0 {
    <dl class="totals">
      <div><dt>"Recorded by staff"</dt><dd>"{@record_count}"</dd></div>
      <div><dt>"Not confirmed"</dt><dd>"{unconfirmed_count(shown)}"</dd></div>
    </dl>
  }
}

pub fn unconfirmed_count(shown: Report) -> Int {
  shown.register.count(entry => entry.recorded == :unconfirmed)
}

view ThemeSection(section: Section) {
  <section class="stack">
    <h2>{section.title}</h2>
    <Summary text={section.summary}/>
    for i, quotation in section.quotations key i {
      <QuotedParagraph paragraph={quotation.paragraph} credit={quotation.credit}/>
    }
    <div class="stack response">
      <h3 class="eyebrow">
        "The council's response to {numbered_or_counted(section.point_numbers)}"
      </h3>
      <div class="muted raised-by">{raised_by(section)}</div>
      <p class="prose">
        if section.response.is_blank() { "None has been written yet." } else { {section.response} }
      </p>
    </div>
  </section>
}

fn raised_by(section: Section) -> Text {
  unconfirmed = section.unconfirmed_count
  count: Text = section.contributor_count?.with_commas() else "fewer than {fewest_counted}"
  verb = if unconfirmed == 1 { "was" } else { "were" }
  var sentences = List<Text>()
  if unconfirmed < section.point_numbers.size { sentences.push("Raised by {count} contributors.") }
  if unconfirmed > 0 {
    sentences.push(
      "{unconfirmed.with_commas()} of its points {verb} recorded by staff and not confirmed."
    )
  }

  sentences.join(" ")
}

// A long list would bury a heading, and the register has each number.
fn numbered_or_counted(numbers: [Int]) -> Text {
  if numbers.size > 10 { "{numbers.size.with_commas()} points" } else { numbered(numbers) }
}

fn numbered(numbers: [Int]) -> Text {
  noun = if numbers.size == 1 { "point" } else { "points" }
  "{noun} {locale.list(numbers.map(number => "{number}"))}"
}

data RegisterRow { number: Int, outcome: Text, detail: Text, record: Text }

RegisterRow is fields.Fields

fn register_row(entry: Entry) -> RegisterRow {
  detail: Text = match entry.standing {
    :answered | :unanswered => "Under “{entry.detail}”"
    :withdrawn => "By the person who raised it"
    :set_aside | :unsorted => entry.detail
  }

  RegisterRow {
    number: entry.number,
    outcome: standing_label(entry.standing),
    detail,
    record: record_label(entry.recorded),
  }
}

table record_label(recorded: Recorded?) -> Str {
  none               => ""
  some(:confirmed)   => "Recorded by staff, confirmed by its speaker"
  some(:unconfirmed) => "Recorded by staff, not confirmed"
}

view Register(entries: [Entry]) {
  live rows = entries.map(register_row)
  live columns = [
    data_table.column("number", "Point", width: 80),
    data_table.column("outcome", "Outcome", width: 170),
    data_table.column("detail", "Where, or why", sortable: false),
    data_table.column("record", "Record", width: 200),
  ].filter(column => column.field != "record" or entries.any(it => it.recorded is not none))
  live table = data_table.table(@rows, row => "{row.number}", @columns, is_paged: false)

  <data_table.Table table={@table} label="Every point raised" empty="Nobody raised a point.">
    // The table's own body draws only the rows in view, so Find or a copy would miss the rest.
    view body() {
      for index, position in @table.positions key position {
        row = @table.row_at(position) else continue
        <data_table.TableRow table={@table} index={index} row={row}>
          view cell(entry, field) { <div class="wraps">{@table.cell_text(entry, field)}</div> }
        </data_table.TableRow>
      }
    }
  </data_table.Table>
}
