// The directorate's standards, as a table to keep up to date.
import fields
import icons { Icon }
import extra/data_table
import ../prompts
import ../rules/block { Id }
import ../rules/figures { counted, grouped, hectares }
import ../rules/plan { sites_in }
import ../rules/standard { Standard }
import ../workspace
import ./symbols { Emblem }

data Row { id: Id, name: Text, level: Text, serves: Int, land: Int }
Row is fields.Fields

pub view StandardsScreen() {
  live rows = workspace.plan.standards.map(standard => {
    Row {
      id: standard.id,
      name: standard.name,
      level: standard.level.label,
      serves: standard.serves,
      land: standard.land,
    }
  })

  live columns = [
    data_table.column("name", "Amenity"),
    data_table.column("level", "Provided in each"),
    data_table.column("serves", "One site serves"),
    data_table.column("land", "Land for a site"),
    data_table.actions_column("Change", width: 96),
  ]
  live table = data_table.table(@rows, row => "{row.id}", @columns, is_paged: false)

  <div class="document">
    <header>
      <hgroup>
        <h1>"Standards"</h1>
        <p>
          "Each area at a standard's level has to serve its own residents. A shortfall is rounded up to whole sites."
        </p>
      </hgroup>
      <button class="primary" on.click={prompts.open(:standard(none))}>
        <Icon name={icons.plus}/> "Add standard"
      </button>
    </header>
    <div class="panel">
      <data_table.Table
        table={@table}
        label="Standards"
        empty="There are no standards yet, so nothing can be short."
      >
        view cell(row, field) {
          if workspace.plan.standard(row.id) is some(standard) {
            <Cell standard={standard} field={field}/>
          }
        }
      </data_table.Table>
    </div>
    <p class="muted">
      "The figures that come with the page are only examples. Check each against your directorate's own rules."
    </p>
  </div>
}

view Cell(standard: Standard, field: Str) {
  match field {
    "name" => <span class="with-emblem">
      <Emblem category={standard.category}/> {standard.name}
    </span>
    "level" => "{standard.level.label}"
    "serves" => "{counted(standard.serves, "person", "people")}"
    "land" => "{hectares(standard.land)} ha"
    else => {
      <button
        class="ghost icon"
        aria-label="Edit {standard.name}"
        on.click={prompts.open(:standard(standard))}
      >
        <Icon name={icons.pencil}/>
      </button>
      <button class="ghost icon" aria-label="Remove {standard.name}" on.click={remove(standard)}>
        <Icon name={icons.trash_2}/>
      </button>
    }
  }
}

action remove(standard: Standard) {
  skip if running

  own = sites_in(workspace.plan.town).filter(placed => placed.site.standard == standard.id)
  reserved = own.count(placed => placed.site.status == :reserved)
  existing = counted(own.size - reserved, "existing facility", "existing facilities")
  detail = "This releases {counted(reserved, "reserved site")}, and leaves {existing} counting toward no standard."
  if await workspace.confirm("Remove {standard.name}?", detail, "Remove", is_destructive: true) {
    workspace.change(plan => plan.remove_standard(standard.id)) catch _ { return }
  }
}
