// Every point in a consultation, for staff to sort into themes or set aside.
import fields
import locale
import extra/data_table { DataTable }
import ../../src/consultations
import ../../src/sorting { StaffPoint, StaffRecord }
import ../../src/themes
import ./desk { Desk }
import ./link_dialog { LinkDialog }
import ./point_parts { ConfirmationBadge, StandingBadge, confirmation_label, standing_label }
import ./sorting_bar { SortingBar }

// What the table searches, sorts and filters by.
data PointRow {
  number: Int,
  text: Text,
  author: Text,
  speaks_for: Text,
  theme: Text,
  status: Text,
  record: Text,
}

PointRow is fields.Fields

fn row_of(point: StaffPoint) -> PointRow {
  StaffPoint { number, text, author, speaks_for, theme_title, standing, record, .. } = point
  PointRow {
    number,
    text,
    author,
    speaks_for,
    theme: theme_title,
    status: standing_label(standing),
    record: record.map(it => confirmation_label(it.confirmation.is_confirmed)) else "",
  }
}

view PointsScreen(id: Text) at "/desk/{id}/points" in Desk {
  live desk = await Server.consultations.for_staff(id)
  live points = await Server.sorting.list(id)
  live all_themes = await Server.themes.list(id)
  live may_sort = @desk.consultation.stage is not :published
  live columns = [
    data_table.column("number", "No."),
    data_table.column("text", "Point", sortable: false),
    data_table.column("author", "Raised by", also_shows: ["speaks_for"]),
    data_table.column("theme", "Theme", filter: true),
    data_table.column("status", "Status", filter: true),
    data_table.column("record", "Record", filter: true),
  ].filter(column => column.field != "record" or @points.any(point => point.record is not none))
  live rows = @points.map(row_of)
  live table = data_table.table(@rows, row => "{row.number}", @columns, selectable: @may_sort)
  var linking_number: Int? = none

  if @may_sort and not @points.is_empty() {
    <SortingBar
      consultation_id={id}
      selected={@points.filter(point => @table.selected.has("{point.number}"))}
      choices={@all_themes}
      on.moved={@table.clear_selection()}
    />
  }
  <DataTable table={@table} label="Points" empty="Nobody has raised a point yet.">
    view cell(row, field) {
      if @points.first_where(point => point.number == row.number) is some(point) {
        if field != "record" {
          <PointCell point={point} field={field}/>
        } else if point.record is some(record) {
          <RecordCell
            number={point.number}
            record={record}
            may_link={@may_sort}
            on.link={@linking_number = point.number}
          />
        }
      }
    }
  </DataTable>
  if @points.first_where(point => @linking_number == point.number) is some(point) {
    <LinkDialog consultation_id={id} point={point} on.close={@linking_number = none}/>
  }
}

view RecordCell(number: Int, record: StaffRecord, may_link: Bool, on.link) {
  <div class="wraps record">
    <ConfirmationBadge is_confirmed={record.confirmation.is_confirmed}/>
    if record.confirmation.is_reworded { <small>"Corrected by its speaker"</small> }
    if record.was_disowned {
      <small class="danger">"Disowned by someone it was linked to"</small>
    }
    <small class="muted">"{record.occasion}, {locale.date(record.day, :long)}"</small>
    <small class="muted">"Recorded by {record.recorder}"</small>
    if record.account is some(name) {
      <small class="muted">"Linked to {name}"</small>
    } else {
      <small class="muted">"No account"</small>
      if may_link {
        <button class="small" aria-label="Link point {number}" on.click={on.link()}>"Link…"</button>
      }
    }
  </div>
}

view PointCell(point: StaffPoint, field: Str) {
  match field {
    "number" => "{point.number}"
    "text" => <div class="point-text">
      <p>{point.text}</p>
      if point.place is :set_aside(reason) { <small class="muted">"Set aside: {reason}"</small> }
    </div>
    "author" => <div class="wraps">
      {point.author} <small class="muted">{point.speaks_for}</small>
    </div>
    "theme" => <div class="wraps">{point.theme_title}</div>
    else => <StandingBadge standing={point.standing}/>
  }
}
