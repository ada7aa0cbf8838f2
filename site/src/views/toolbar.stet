// The buttons that act on the whole plan.
import browser
import icons { Icon }
import uploads
import widgets/menus
import widgets/toasts
import ../navigation
import ../prompts
import ../rules/example { example_plan }
import ../rules/plan { Plan }
import ../rules/plan_file
import ../workspace

pub view Toolbar() {
  <div class="tools">
    <button
      class="ghost icon"
      aria-label="Undo"
      data-tip="Undo"
      disabled={not workspace.can_undo}
      on.click={workspace.undo()}
    >
      <Icon name={icons.undo_2}/>
    </button>
    <button
      class="ghost icon"
      aria-label="Redo"
      data-tip="Redo"
      disabled={not workspace.can_redo}
      on.click={workspace.redo()}
    >
      <Icon name={icons.redo_2}/>
    </button>
    <menus.Menu class="ghost" aria-label="New">
      view label() {
        <Icon name={icons.file_plus}/> <span class="wide-only">"New"</span>
      }
      <menus.MenuItem on.click={offer(workspace.plan.emptied("New town"))}>
        "Empty town, with these standards"
      </menus.MenuItem>
      <menus.MenuItem on.click={offer(example_plan())}>"Example town"</menus.MenuItem>
    </menus.Menu>
    <uploads.FileButton
      class="ghost"
      aria-label="Open"
      accept=".json,application/json"
      multiple={false}
      on.files={for file in value { open_file(file) }}
    >
      <Icon name={icons.folder_open}/> <span class="wide-only">"Open"</span>
    </uploads.FileButton>
    <button class="ghost" aria-label="Save a copy" on.click={save_copy()}>
      <Icon name={icons.download}/> <span class="wide-only">"Save a copy"</span>
    </button>
    <button
      class="ghost icon"
      aria-label="How it works"
      data-tip="How it works"
      on.click={prompts.open(:help)}
    >
      <Icon name={icons.info}/>
    </button>
  </div>
}

pub fn save_copy() {
  Files.download(File([plan_file.to_text(workspace.plan)], "{workspace.plan.town.name}.json"))
}

action open_file(file: File) {
  skip if running

  match plan_file.from_text(await Files.read_text(file) else "") {
    some(plan) => offer(plan)
    none => toasts.show("That file isn't a plan from this page, or it's damaged.", kind: :error)
  }
}

// The browser keeps only one plan, so the planner is asked before another takes its place.
action offer(replacement: Plan) {
  skip if running

  question = "Replace {workspace.plan.town.name} with {replacement.town.name}?"
  detail = "Undo can bring it back until you leave this page, or change the plan in another tab. To keep it for longer, save a copy first."
  if not await workspace.confirm(question, detail, "Replace") { return }
  workspace.change_quietly(plan => plan = replacement)
  workspace.select(replacement.town.id)
  navigation.show(:plan)
}
