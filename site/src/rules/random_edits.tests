// Makes random edits of every kind to a plan, and checks each against the model in
// plan_model.tests.
import ./block { Id, Layout, Share, Site }
import ./figures { hectares }
import ./level { Level }
import ./pasted_blocks { paste_blocks }
import ./plan { Plan, SitePlace, sites_in }
import ./plan_file
import ./plan_model { Entry, Model, PastedRow }
import ./samples { clinic, facility, layout_of, school, sharing, small_plan }
import ./standard { Standard }

// A choice among a few things, or a small amount.
pub type Pick = Int where 0 <= it < 12

pub data Plot { housing: Pick, unassigned: Pick, is_built: Bool }
pub type BuiltCell = filled | blank | missing
pub data Line { address: Pick, plot: Plot, built: BuiltCell }
pub type Lines = List<Line> where it.size <= 4

pub data Gift { to: Pick, places: Pick }
pub type Gifts = List<Gift> where it.size <= 3

pub type Step =
  | add_block(parent: Pick, plot: Plot)
  | add_neighborhood(sector: Pick)
  | add_anywhere(parent: Pick, level: Level)
  | move_block(block: Pick, parent: Pick)
  | move_neighborhood(neighborhood: Pick, sector: Pick)
  | move_anything(area: Pick, parent: Pick, before: Pick)
  | move_ahead(level: Level, area: Pick, before: Pick)
  | remove_block(block: Pick)
  | remove_anything(area: Pick)
  | duplicate(area: Pick)
  | rename(area: Pick, name: Pick)
  | edit_block(block: Pick, plot: Plot)
  | add_facility(block: Pick, standard: Pick, capacity: Pick)
  | reserve(block: Pick, standard: Pick)
  | add_sample_site(block: Pick, site: Pick)
  | replace_site(site: Pick, block: Pick, standard: Pick, land: Pick)
  | remove_site(site: Pick)
  | share(site: Pick, gifts: Gifts)
  | share_anywhere(site: Pick, gifts: Gifts)
  | set_standard(standard: Pick, level: Level, serves: Pick, land: Pick)
  | resize_standard(standard: Pick, serves: Pick, land: Pick)
  | remove_standard(standard: Pick)
  | paste(Lines)

// Some of these are in `small_plan`, some differ from others in case or spaces, and the rest are
// new.
const addresses: List<Text> = [
  "West,Fort,F1", "West,Fort,F2", "WEST,fort,f2", "West,Mill,M1", "East,Lake,L1", "East,Lake,F1",
  "East,Fort,F1", "West,Fort,New", "West,New,New", "North,Red Hill,H 1", "North,Red  Hill,H2",
  "north,Fort,H\u{a0}1",
]

const new_names: List<Text> = ["West", "Fort", "F1", "New"]

// Whether these match a standard depends on the edits that came before.
const sample_sites: List<Site> = [
  school.reserved_site(),
  facility(clinic, 4000),
  Site { ..facility(clinic, 0), standard: none },
  Site { ..facility(clinic, 6000), standard: 903 },
  Site { ..school.reserved_site(), standard: none },
  Site { ..school.reserved_site(), capacity: 5001 },
]

fn Plot.layout(self) -> Layout {
  Layout { ..layout_of(@housing * 7013, @unassigned * 1009), is_built: @is_built, household: 43 }
}

fn Line.text(self) -> Text {
  Layout { size, roads, planned_housing, is_built, .. } = @plot.layout()
  land = [size, roads, planned_housing].map(meters => hectares(meters)).join(",")
  ending = match @built {
    :filled => if is_built { ",yes" } else { ",no" }
    :blank => ","
    :missing => ""
  }

  "{addresses[@address]},{land},100,4.3{ending}\n"
}

fn Line.row(self) -> PastedRow {
  names = addresses[@address].split(',').list().map(name => "{name}")
  PastedRow { names, layout: @plot.layout(), says_if_built: @built == :filled }
}

fn pick(plan: Plan, level: Level, choice: Pick) -> Id {
  areas = plan.town.areas_at(level)
  if areas.is_empty() { -1 } else { areas[choice % areas.size].id }
}

// It may be at any level, or not in the plan at all.
fn pick_any(plan: Plan, choice: Pick) -> Id { plan.town.outline().get(choice)?.id else -1 }

// It's sometimes one that isn't there.
fn pick_site(plan: Plan, choice: Pick) -> SitePlace {
  places = sites_in(plan.town).map(placed => placed.place)
  places.get(choice % (places.size + 1)) else SitePlace { block: pick_any(plan, choice), index: 1 }
}

fn pick_standard(plan: Plan, choice: Pick) -> Standard? {
  plan.standards.get(choice % max(plan.standards.size, 1))
}

fn add_area(edit plan: Plan, edit model: Model, parent: Id, level: Level, layout: Layout) {
  if level == :block {
    model.add([Entry { name: "New", level, layout }], parent)
    _ = plan.add_block(parent, "New", layout)
  } else {
    model.add([Entry { name: "New", level }], parent)
    _ = plan.add_group(parent, "New", level)
  }
}

fn move(edit plan: Plan, edit model: Model, id: Id, parent: Id, before: Id? = none) {
  model.move(id, parent, before)
  plan.regroup(id, parent, before)
}

fn remove(edit plan: Plan, edit model: Model, id: Id) {
  model.remove(id)
  plan.remove(id)
}

fn add_site(edit plan: Plan, edit model: Model, block: Id, site: Site) {
  model.add_site(block, site)
  plan.add_site(block, site)
}

// The areas are at `level` if there is one, and otherwise anywhere.
fn share(edit plan: Plan, edit model: Model, place: SitePlace, level: Level?, gifts: [Gift]) {
  shares = gifts.map(gift => {
    to = if level is some(its) { pick(plan, its, gift.to) } else { pick_any(plan, gift.to) }
    Share { to, places: max(1, gift.places * 250) }
  })

  model.set_shares(place, shares)
  plan.set_shares(place, shares)
}

fn set_standard(edit plan: Plan, edit model: Model, standard: Standard) {
  expected = model.set_standard(standard)
  released = plan.set_standard(standard)
  expect released == expected
}

// `was` is the plan before this step.
fn take_step(edit plan: Plan, edit model: Model, was: Plan, step: Step) {
  match step {
    :add_block(parent, plot) =>
      add_area(edit plan, edit model, pick(was, :neighborhood, parent), :block, plot.layout())
    :add_neighborhood(sector) =>
      add_area(edit plan, edit model, pick(was, :sector, sector), :neighborhood, layout_of(0))
    :add_anywhere(parent, level) =>
      add_area(edit plan, edit model, pick_any(was, parent), level, layout_of(30_000))
    :move_block(id, parent) =>
      move(edit plan, edit model, pick(was, :block, id), pick(was, :neighborhood, parent))
    :move_neighborhood(id, sector) =>
      move(edit plan, edit model, pick(was, :neighborhood, id), pick(was, :sector, sector))
    :move_anything(id, parent, before) =>
      move(edit plan, edit model, pick_any(was, id), pick_any(was, parent), pick_any(was, before))
    :move_ahead(level, id, other) => {
      before = pick(was, level, other)
      parent = was.town.around(before, level.above())?.id else -1
      move(edit plan, edit model, pick(was, level, id), parent, before)
    }
    :remove_block(id) => remove(edit plan, edit model, pick(was, :block, id))
    :remove_anything(id) => remove(edit plan, edit model, pick_any(was, id))
    :duplicate(id) => {
      // A long run would otherwise grow thousands of blocks, which the slow models can't follow.
      if model.entries.size > 40 { return }
      position = model.duplicate(pick_any(was, id))
      made = plan.duplicate(pick_any(was, id))
      expect plan.town.ids().find(made) == position and was.standard(made) is none
    }
    :rename(id, name) => {
      model.rename(pick_any(was, id), new_names[name % new_names.size])
      plan.rename(pick_any(was, id), new_names[name % new_names.size])
    }
    :edit_block(id, plot) => {
      model.set_layout(pick(was, :block, id), plot.layout())
      plan.set_layout(pick(was, :block, id), plot.layout())
    }
    :add_facility(id, standard, capacity) => {
      site = facility(pick_standard(was, standard) else return, capacity * 1000)
      add_site(edit plan, edit model, pick(was, :block, id), site)
    }
    :reserve(id, standard) => {
      site = (pick_standard(was, standard) else return).reserved_site()
      add_site(edit plan, edit model, pick(was, :block, id), site)
    }
    :add_sample_site(id, site) =>
      add_site(edit plan, edit model, pick(was, :block, id), sample_sites[site % sample_sites.size])
    :replace_site(replaced, id, standard, land) => {
      site = Site { ..facility(pick_standard(was, standard) else return, 2500), land: land * 2500 }
      model.replace_site(pick_site(was, replaced), pick(was, :block, id), site)
      _ = plan.replace_site(pick_site(was, replaced), pick(was, :block, id), site)
    }
    :remove_site(removed) => {
      model.remove_site(pick_site(was, removed))
      plan.remove_site(pick_site(was, removed))
    }
    :share(site, gifts) => {
      place = pick_site(was, site)
      standard = sites_in(was.town).first_where(placed => placed.place == place)?.site.standard
      share(edit plan, edit model, place, was.standard(standard)?.level, gifts)
    }
    :share_anywhere(site, gifts) => share(edit plan, edit model, pick_site(was, site), none, gifts)
    :resize_standard(id, serves, land) => {
      standard = pick_standard(was, id) else return
      resized = Standard { ..standard, serves: 500 + serves * 500, land: 500 + land * 2000 }
      set_standard(edit plan, edit model, resized)
    }
    :set_standard(id, level, serves, land) => {
      standard = Standard {
        ..school,
        id: 901 + id % 3,
        level,
        serves: 2000 + serves * 700,
        land: 500 + land * 3000,
      }

      set_standard(edit plan, edit model, standard)
    }
    :remove_standard(id) => {
      model.remove_standard(901 + id % 3)
      plan.remove_standard(901 + id % 3)
    }
    :paste(lines) => {
      added = model.paste(lines.map(line => line.row()))
      pasted = paste_blocks(was, lines.map(line => line.text()).join(""))
      expect (pasted.added, pasted.updated) == (added, lines.size - added)
      pairs =
        pasted.namesakes.flat_map(it => it.rows.flat_map(row => it.blocks.map(id => (row, id))))
      expect pairs.sorted() == Model.of(was).namesakes(lines.map(line => line.row())).sorted()
      plan = pasted.plan
    }
  }
}

// An edit is refused just when the model refuses it, and then changes nothing. Otherwise the plan
// is as the model has it, down to the order of its areas and sites.
fn expect_step(edit plan: Plan, step: Step) {
  was = copy plan
  var model = Model.of(was)
  take_step(edit plan, edit model, was, step) catch _ {
    expect model.is_refused and plan == was
    return
  }

  var found = Model.of(plan)
  for edit entry in found.entries {
    if not was.town.has(entry.id else continue) { entry.id = none }
  }

  expect found == model
}

pub fn plan_after(steps: [Step], has_shares: Bool = false) -> Plan {
  var plan = if has_shares { plan_with_shares() } else { small_plan() }
  for step in steps { expect_step(edit plan, step) }
  plan
}

test "each edit does what the model does, and leaves a plan that reads back" (steps: List<Step>) {
  var plan = small_plan()

  // With these there from the start, a short run has sites to resize, release and outgrow.
  for block in [3, 4, 4, 9] {
    for site in [school.reserved_site(), facility(school, 1000), clinic.reserved_site()] {
      plan.add_site(block, site)
    }
  }

  for step in steps {
    expect_step(edit plan, step)
    expect plan_file.from_text(plan_file.to_text(plan)) == plan
  }
}

// Each block has shared and unshared sites of one kind, in an order of its own.
fn plan_with_shares() -> Plan {
  var plan = small_plan()
  reserved = school.reserved_site()
  for (block, site) in [
    (3, sharing(facility(school, 6000), [(8, 2000), (5, 1000)])),
    (3, reserved),
    (3, sharing(reserved, [(5, 2500)])),
    (4, sharing(reserved, [(8, 1000)])),
    (4, reserved),
    (4, sharing(reserved, [(5, 4000), (8, 1000)])),
    (6, sharing(facility(clinic, 3000), [(7, 3000)])),
    (9, sharing(clinic.reserved_site(), [(1, 1500)])),
    (9, sharing(facility(school, 2500), [(2, 2500)])),
  ] {
    plan.add_site(block, site)
  }

  plan
}

test "each edit keeps or ends the shares that the model does" (steps: List<Step>) {
  var plan = plan_with_shares()
  for step in steps {
    // Shares don't last long among random edits, so each is also tried on the whole set.
    var fresh = plan_with_shares()
    expect_step(edit fresh, step)
    expect_step(edit plan, step)
    expect plan_file.from_text(plan_file.to_text(plan)) == plan
  }
}

test "a duplicate is as the model has it, and so is each edit that follows" (
  again: Pick,
  step: Step,
) {
  var plan = plan_with_shares()
  plan.add_site(4, Site { ..facility(clinic, 700), standard: none })
  plan.set_layout(6, Layout { ..layout_of(20_000, unassigned: 2000), is_built: true })
  plan.rename(4, "f1 \u{a0}COPY")
  for next in [Step.duplicate(Pick(each(0..11))), :duplicate(again), step] {
    expect_step(edit plan, next)
    expect plan_file.from_text(plan_file.to_text(plan)) == plan
  }
}

test "rows that are pasted over others do what the model does" (first: Lines, second: Lines) {
  var plan = small_plan()
  for block in [3, 6] {
    plan.set_layout(block, Layout { ..layout_of(20_000), is_built: true })
  }

  for lines in [first, second] { expect_step(edit plan, :paste(lines)) }
}

test "rows that are pasted where two areas share a name do what the model does" (lines: Lines) {
  var plan = small_plan()
  (id, name) = each((7, "west"), (5, "Fort"), (4, "F1"))
  plan.rename(id, name)
  expect_step(edit plan, :paste(lines))
}

test "rows that are pasted after regrouping do what the model does" (
  area: Pick,
  parent: Pick,
  lines: Lines,
) {
  var plan = small_plan()
  plan.rename(9, each("L1", "f1"))
  expect_step(edit plan, each(Step.move_block(area, parent), Step.move_neighborhood(area, parent)))
  expect_step(edit plan, :paste(lines))
}
