// The buttons that add to, change, move and remove the selected area.
import icons { Icon }
import widgets/menus
import widgets/toasts
import ../prompts
import ../rules/area { Area }
import ../rules/figures { counted }
import ../workspace

pub view AreaActions(area: Area) {
  match area.level {
    :block => <button on.click={prompts.open(:block(area))}>
      <Icon name={icons.pencil}/> "Edit block"
    </button>
    :neighborhood => <button on.click={prompts.open(:block(area))}>
      <Icon name={icons.plus}/> "Add block"
    </button>
    else => <button on.click={prompts.open(:add_group(area))}>
      <Icon name={icons.plus}/> "Add {area.level.below().noun}"
    </button>
  }
  if not area.areas_at(:block).is_empty() {
    <button on.click={prompts.open(:facility(area, none))}>
      <Icon name={icons.plus}/> "Add facility"
    </button>
  }
  <menus.Menu class="icon" aria-label="More for {area.name}">
    view label() { <Icon name={icons.ellipsis}/> }
    <menus.MenuItem on.click={prompts.open(:rename(area))}>"Rename"</menus.MenuItem>
    if area.level == :town {
      <menus.MenuItem on.click={prompts.open(:paste_blocks)}>
        "Paste blocks from a spreadsheet"
      </menus.MenuItem>
    } else {
      <MoveMenu area={area}/>
      <menus.MenuItem class="danger" on.click={remove(area)}>"Remove"</menus.MenuItem>
    }
  </menus.Menu>
}

view MoveMenu(area: Area) {
  live others =
    workspace.plan.town.areas_at(area.level.above()).filter(other => not other.has(area.id))

  if not @others.is_empty() {
    <menus.Submenu>
      view label() { "Move to" }
      for other in @others key other.id {
        <menus.MenuItem on.click={workspace.regroup(area.id, other.id)}>
          {workspace.full_name(other.id)}
        </menus.MenuItem>
      }
    </menus.Submenu>
  }
}

action remove(area: Area) {
  skip if running

  if not area.parts.is_empty() {
    detail = "Everything in it goes too, including {counted(area.areas_at(:block).size, "block")}."
    if not await workspace.confirm("Remove {area.name}?", detail, "Remove", is_destructive: true) {
      return
    }
  }

  parent = workspace.plan.town.around(area.id, area.level.above()) else return
  workspace.change(plan => plan.remove(area.id)) catch _ { return }
  workspace.select(parent.id)
  toasts.show("Removed {area.name}. Undo brings it back.")
}
