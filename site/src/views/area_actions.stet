// The buttons that add to, change, duplicate, move and remove the selected area.
import icons { Icon }
import widgets/menus
import widgets/toasts
import ../prompts
import ../rules/area { Area }
import ../rules/figures { counted, listed }
import ../workspace

pub view AreaActions(area: Area) {
  match area.level {
    :block => <button on.click={prompts.open(:block(area))}>
      <Icon name={icons.pencil}/> "Edit block"
    </button>
    :neighborhood => <button on.click={prompts.open(:block(area))}>
      <Icon name={icons.plus}/> "Add block"
    </button>
    else => <button on.click={prompts.open(:add_group(area))}>
      <Icon name={icons.plus}/> "Add {area.level.below().noun}"
    </button>
  }
  if not area.areas_at(:block).is_empty() {
    <button on.click={prompts.open(:facility(area, none))}>
      <Icon name={icons.plus}/> "Add facility"
    </button>
  }
  <menus.Menu class="icon" aria-label="More for {area.name}">
    view label() { <Icon name={icons.ellipsis}/> }
    <menus.MenuItem on.click={prompts.open(:rename(area))}>"Rename"</menus.MenuItem>
    if area.level == :town {
      <menus.MenuItem on.click={prompts.open(:paste_blocks)}>
        "Paste blocks from a spreadsheet"
      </menus.MenuItem>
    } else {
      <menus.MenuItem on.click={duplicate(area)}>"Duplicate"</menus.MenuItem>
      <MoveMenu area={area}/>
      <menus.MenuItem class="danger" on.click={remove(area)}>"Remove"</menus.MenuItem>
    }
  </menus.Menu>
}

view MoveMenu(area: Area) {
  live others =
    workspace.plan.town.areas_at(area.level.above()).filter(other => not other.has(area.id))

  if not @others.is_empty() {
    <menus.Submenu>
      view label() { "Move to" }
      for other in @others key other.id {
        <menus.MenuItem on.click={workspace.regroup(area.id, other.id)}>
          {workspace.full_name(other.id)}
        </menus.MenuItem>
      }
    </menus.Submenu>
  }
}

fn duplicate(original: Area) {
  id = workspace.change(plan => plan.duplicate(original.id)) catch _ { return }
  workspace.select(id)
  made = what_was_made(workspace.selected)
  match what_was_left_out(original) {
    none => toasts.show(made, kind: :success)
    some(left_out) => toasts.show("{made} {left_out}", kind: :warning, duration: 10s)
  }
}

fn what_was_made(area: Area) -> Text {
  blocks = if area.level == :block { 0 } else { area.areas_at(:block).size }
  sites = area.sites().size
  var contents = List<Text>()
  if blocks > 0 { contents.push(counted(blocks, "block")) }
  if sites > 0 { contents.push(counted(sites, "site")) }
  ending = if contents.is_empty() { "" } else { ", with {listed(contents)}" }
  "Made the {area.level.noun} {area.name}{ending}."
}

// The shares are those that the original gives or receives.
fn what_was_left_out(original: Area) -> Text? {
  facilities = original.sites().count(site => site.is_credited_facility())
  shares =
    workspace.transfers.count(it => original.has(it.route.block) or original.has(it.route.to))
  var missing = List<Text>()
  if facilities > 0 {
    missing.push(counted(facilities, "existing facility", "existing facilities"))
  }

  if shares > 0 { missing.push(counted(shares, "share")) }
  if missing.is_empty() { return none }
  "It leaves out {listed(missing)}, so that no place is credited twice."
}

action remove(area: Area) {
  skip if running

  if not area.parts.is_empty() {
    detail = "Everything in it goes too, including {counted(area.areas_at(:block).size, "block")}."
    if not await workspace.confirm("Remove {area.name}?", detail, "Remove", is_destructive: true) {
      return
    }
  }

  parent = workspace.plan.town.around(area.id, area.level.above()) else return
  workspace.change(plan => plan.remove(area.id)) catch _ { return }
  workspace.select(parent.id)
  toasts.show("Removed {area.name}. Undo brings it back.")
}
