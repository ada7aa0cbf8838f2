// The plan that's open, which is saved in the browser, and the area that's selected in it.
import storage
import extra/undo
import widgets/dialog
import widgets/toasts
import ./prompts
import ./rules/block { Id }
import ./rules/example { example_plan }
import ./rules/figures { counted }
import ./rules/plan { Plan }
import ./rules/plan_file
import ./rules/sharing { all_shares }

// Unlike `:local`, this area keeps its latest saves through a crash or a power cut.
live store = storage.slot(
  "plan",
  example_plan().saved(),
  from_text: plan_file.read_saved,
  to_text: plan_file.write_saved,
  area: :unsent,
  on.outside_change: forget_old_plan(),
)

// Earlier versions of the page saved here. This is only read, and only until `store` has a plan.
live earlier_store = storage.slot(
  "plan",
  example_plan().saved(),
  from_text: plan_file.read_saved,
  to_text: plan_file.write_saved,
  on.outside_change: if @is_store_empty { forget_old_plan() },
)

live is_store_empty = @store.found is none and not @store.is_unreadable
live saved = if @is_store_empty { @earlier_store.value } else { @store.value }

// No step is forgotten, since any of them may hold the only copy of a plan that was replaced.
var history = undo.History<Plan>.new(max_steps: Size.largest())
var selected_id: Id? = none

pub live plan = @saved.restored() else panic("it was a Plan when it was stored")
pub live selected = @plan.town.find(@selected_id else @plan.town.id) else @plan.town
pub live transfers = @plan.town.transfers()
pub live shares = all_shares(@plan)
live full_names = @plan.town.full_names()

pub live is_unreadable = if @is_store_empty {
  @earlier_store.is_unreadable
} else {
  @store.is_unreadable
}

pub live is_example = @plan == example_plan()
pub live can_undo = @history.can_undo()
pub live can_redo = @history.can_redo()

// After another tab's change, Undo or a form that was already open would erase that tab's work.
fn forget_old_plan() {
  @history.clear()
  prompts.close()
}

// The open plan as the browser holds it, whether or not it can be read.
pub fn stored_text() -> Text? {
  Storage.get(if @is_store_empty { :local } else { :unsent }, "plan")
}

pub fn full_name(id: Id) -> Text { @full_names.get(id) else @plan.town.name }

pub fn select(id: Id) { @selected_id = id }

// Makes a change as one step for Undo, and says how many shares it ended along the way.
pub fn change<R: Owned, E>(make_change: fn(edit Plan) -> R fails E) -> R fails E {
  before = @transfers.size
  outcome = change_quietly(make_change)
  ended = before - @transfers.size
  if ended > 0 {
    remedy = if ended == 1 { "Undo brings it back." } else { "Undo brings them back." }
    toasts.show("{counted(ended, "share")} ended. {remedy}", kind: :warning, duration: 10s)
  }

  outcome
}

// For a change that sets the shares themselves. If it fails partway, none of it is kept.
pub fn change_quietly<R: Owned, E>(make_change: fn(edit Plan) -> R fails E) -> R fails E {
  var changed = copy @plan
  outcome = make_change(edit changed)
  if changed != @plan {
    @history.record(@plan)
    @store.set(changed.saved())
  }

  outcome
}

// Asks about the plan as it stands. If another tab changes it meanwhile, the question is withdrawn
// and counts as declined, since a yes would be to something that the planner hasn't seen.
pub fn confirm(
  title: Str,
  detail: Str,
  accept: Str,
  decline: Str = "Cancel",
  is_destructive: Bool = false,
) -> Bool {
  asked_about = copy @plan
  await race(
    () => await dialog.confirm(
      title,
      detail: detail,
      accept: accept,
      decline: decline,
      is_destructive: is_destructive,
    ),
    () => {
      await until @plan != asked_about
      false
    },
  )
}

pub fn undo() {
  var earlier = copy @plan
  if @history.undo(edit earlier) { @store.set(earlier.saved()) }
}

pub fn redo() {
  var later = copy @plan
  if @history.redo(edit later) { @store.set(later.saved()) }
}

pub fn regroup(id: Id, parent: Id, before: Id? = none) {
  moved = @plan.town.find(id) else return
  change(it => it.regroup(id, parent, before)) catch _ {
    toasts.show("A {moved.level.noun} has to be in a {moved.level.above().noun}.", kind: :warning)
  }
}
