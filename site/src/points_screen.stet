// Every point in a consultation, for staff to sort into themes or set aside.
import fields
import extra/data_table { DataTable }
import ../../src/consultations
import ../../src/sorting { StaffPoint }
import ../../src/themes
import ./desk { Desk }
import ./point_parts { StandingBadge, standing_label }
import ./sorting_bar { SortingBar }

// What the table searches, sorts and filters by.
data PointRow { number: Int, text: Text, author: Text, speaks_for: Text, theme: Text, status: Text }

PointRow is fields.Fields

fn row_of(point: StaffPoint) -> PointRow {
  StaffPoint { number, text, author, speaks_for, theme_title, standing, .. } = point
  PointRow {
    number,
    text,
    author,
    speaks_for,
    theme: theme_title,
    status: standing_label(standing),
  }
}

view PointsScreen(id: Text) at "/desk/{id}/points" in Desk {
  live desk = await Server.consultations.for_staff(id)
  live points = await Server.sorting.list(id)
  live all_themes = await Server.themes.list(id)
  live may_sort = @desk.consultation.stage is not :published
  live columns = [
    data_table.column("number", "No."),
    data_table.column("text", "Point", sortable: false),
    data_table.column("author", "Raised by", also_shows: ["speaks_for"]),
    data_table.column("theme", "Theme", filter: true),
    data_table.column("status", "Status", filter: true),
  ]
  live rows = @points.map(row_of)
  live table = data_table.table(@rows, row => "{row.number}", @columns, selectable: @may_sort)

  if @may_sort and not @points.is_empty() {
    <SortingBar
      consultation_id={id}
      selected={@points.filter(point => @table.selected.has("{point.number}"))}
      choices={@all_themes}
      on.moved={@table.clear_selection()}
    />
  }
  <DataTable table={@table} label="Points" empty="Nobody has raised a point yet.">
    view cell(row, field) {
      if @points.first_where(point => point.number == row.number) is some(point) {
        <PointCell point={point} field={field}/>
      }
    }
  </DataTable>
}

view PointCell(point: StaffPoint, field: Str) {
  match field {
    "number" => "{point.number}"
    "text" => <div class="point-text">
      <p>{point.text}</p>
      if point.place is :set_aside(reason) { <small class="muted">"Set aside: {reason}"</small> }
    </div>
    "author" => <div class="wraps">
      {point.author} <small class="muted">{point.speaks_for}</small>
    </div>
    "theme" => <div class="wraps">{point.theme_title}</div>
    else => <StandingBadge standing={point.standing}/>
  }
}
