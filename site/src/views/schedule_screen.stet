// The selected area's land schedule, to read, print or download.
import browser
import fields
import icons { Icon }
import extra/data_table
import ../rules/schedule { Line, Table, places_needed, schedule_for, to_csv }
import ../workspace
import ./heading { Heading }
import ./summary { LandSum }

pub view ScheduleScreen() {
  live area = workspace.selected
  live tables = schedule_for(workspace.plan, @area)
  live places = places_needed(@tables)

  fn download() {
    name = workspace.full_name(@area.id)
    Files.download(File([to_csv(name, @tables)], "{name} land schedule.csv"))
  }

  <div class="document schedule">
    <Heading area={@area}>
      <button on.click={download()}><Icon name={icons.download}/> "Download CSV"</button>
      <button on.click={Window.print()}><Icon name={icons.printer}/> "Print"</button>
    </Heading>
    <p class="muted">"Land schedule. All land is in hectares, and none of it is rounded."</p>
    <LandSum land={@area.land()}/>
    for table in @tables { <ScheduleTable source={table} places={@places}/> }
  </div>
}

data Row { position: Int }
Row is fields.Fields

// The lines keep their order, since totals and indents would mean nothing once they were sorted.
view ScheduleTable(source: Table, places: Int) {
  live rows = List.filled_by(source.lines.size, position => Row { position })
  live columns = List.filled_by(source.headings.size, index => {
    data_table.column(
      "{index}",
      source.headings[index],
      numeric: index >= source.word_columns,
      has_data: false,
    )
  })

  // One page of every row lets the columns fit their contents, which one long list doesn't.
  live everything = data_table.Query { page_size: max(source.lines.size, 1) }
  live table = data_table.table(@rows, row => "{row.position}", @columns, query: @everything)

  <section class="panel" aria-label={source.title}>
    <h2>{source.title}</h2>
    <data_table.Table
      table={@table}
      label={source.title}
      empty={source.when_empty}
      cards={false}
      class="pin-first"
    >
      view cell(row, field) {
        if source.lines.get(row.position) is some(line) and field.to_int() is some(column) {
          <span
            class.total={line.is_total}
            style.padding-inline-start="{if column == 0 { line.depth } else { 0 }}rem"
          >
            {line.cells[column].shown(places)}
          </span>
        }
      }
    </data_table.Table>
  </section>
}
