// Dragging a block to another neighborhood on the map, or a neighborhood to another sector.
import page
import ../rules/area { Area }
import ../rules/block { Id }
import ../rules/figures { counted, grouped }
import ../rules/level { Level }
import ../rules/provision { sites_to_find }
import ../rules/sketch { Shape }
import ../workspace

// A press that moves less than this many pixels is a click.
const slack = 6.0

// `x` and `y` are where the pointer is in the window.
data Grip { shape: Shape, x: F64, y: F64, is_lifted: Bool = false, target: Id? = none }

var grip: Grip? = none

// The browser ends a drag with a click, which mustn't select what was dragged.
var has_dragged = false

pub live lifted = if @grip is some(held) and held.is_lifted { some(held.shape.id) } else { none }
pub live target = @grip?.target

task cancel_on_escape {
  run while @lifted is not none

  await Window.wait_for_key("Escape")
  @grip = none
}

// Undo or another tab may take away the shape that's held, and then nothing would hear its release.
task cancel_on_change {
  restart on workspace.plan

  @grip = none
}

// A finger scrolls the page instead. On a touch screen, areas are moved from their menu.
pub fn press(shape: Shape, event: PointerEvent) {
  @has_dragged = false
  if event.touch or event.button != 0 or shape.level == :sector { return }
  @grip = Grip { shape, x: event.client_x, y: event.client_y }
}

pub fn move(shapes: [Shape], event: PointerEvent) {
  held = @grip else return
  (x, y) = (event.client_x, event.client_y)
  if not held.is_lifted and (x - held.x).abs() + (y - held.y).abs() < slack { return }
  map = page.rect("#map") else return
  level = held.shape.level.above()
  under = shapes.first_where(shape => shape.level == level and shape.box.has(x - map.x, y - map.y))
  home = workspace.plan.town.around(held.shape.id, level)
  @has_dragged = true
  @grip = Grip {
    ..held,
    x,
    y,
    is_lifted: true,
    target: if under?.id == home?.id { none } else { under?.id },
  }
}

pub fn release() {
  held = @grip.take() else return
  if held.target is some(parent) { workspace.regroup(held.shape.id, parent) }
}

pub fn cancel() { @grip = none }

pub fn click(id: Id) {
  if not replace(edit @has_dragged, false) { workspace.select(id) }
}

// Follows the pointer, and says what letting go would do.
pub view DragLabel() {
  held = @grip else return

  if held.is_lifted {
    <div class="drag-label" role="status" style.left="{held.x}px" style.top="{held.y}px">
      <Forecast id={held.shape.id} level={held.shape.level} parent={held.target}/>
    </div>
  }
}

view Forecast(id: Id, level: Level, parent: Id?) {
  live town = workspace.plan.town
  live after = parent.map(to => town_after(id, to))

  name = @town.find(id)?.name else return

  if parent is some(to) and @after is some(moved) and moved.find(to) is some(group) {
    change = sites_to_find(moved, workspace.plan.standards, moved.transfers())
      - sites_to_find(@town, workspace.plan.standards, workspace.transfers)
    <strong>"{name} to {group.name}"</strong>
    <span>"It would have {grouped(group.residents())} residents."</span>
    <span class.met={change < 0} class.short={change > 0}>{difference(change)}</span>
  } else {
    <strong>{name}</strong>
    <span>"Drop it on another {level.above().noun}."</span>
  }
}

fn town_after(id: Id, parent: Id) -> Area {
  var plan = copy workspace.plan
  plan.regroup(id, parent) catch _ {}
  plan.town
}

fn difference(change: Int) -> Text {
  if change == 0 { return "The town would have as many sites to find." }
  noun = if change < 0 { "fewer site" } else { "more site" }
  "The town would have {counted(change.abs(), noun)} to find."
}
