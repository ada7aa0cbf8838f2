// Adds and updates a plan's blocks, from the rows of a spreadsheet that sheet has read.
import ./block { Id, Layout }
import ./entries { Mistake }
import ./level { Level }
import ./names { name_key }
import ./plan { Plan, Refusal }
import ./sheet { OtherHeading, PastedBlock, Sheet, in_row, paste_mistake, read_sheet }

// Rows that add a block under a name that the plan already had. Each may be meant for one of
// `blocks`, which have that name and which no row updates.
pub data Namesakes { name: Text, rows: List<Int>, blocks: List<Id> }

pub data Pasted {
  plan: Plan,
  added: Int,
  updated: Int,
  other_headings: List<OtherHeading>,
  namesakes: List<Namesakes>,
}

// Areas are matched by name, and made if they're new. So rows that are pasted again, with
// corrections, update their blocks.
pub fn paste_blocks(plan: Plan, text: Str) -> Pasted {
  Sheet { other_headings, rows } = read_sheet(text)
  var changed = plan, row_of = Map<Id, Int>()
  for row in rows {
    id = put_block(edit changed, row.block()) catch e {
      match e {
        Mistake(mistake) => fail in_row(row.number, mistake.message)
        Refusal(refusal) => fail in_row(row.number, refusal.explanation())
      }
    }

    if row_of.has(id) {
      fail in_row(row.number, "An earlier row has the same block.")
    }

    row_of[id] = row.number
  }

  added = changed.town.areas_at(:block).size - plan.town.areas_at(:block).size
  namesakes = find_namesakes(plan, changed, row_of)
  Pasted { plan: changed, added, updated: row_of.size - added, other_headings, namesakes }
}

// Returns the block that was added or updated.
fn put_block(edit plan: Plan, pasted: PastedBlock) -> Id {
  PastedBlock { sector, neighborhood, name, layout, says_if_built } = pasted
  sector_id = group_named(edit plan, plan.town.id, sector, :sector)
  parent = group_named(edit plan, sector_id, neighborhood, :neighborhood)
  id = part_named(plan, parent, name) else return plan.add_block(parent, name, layout)

  // Standing homes only lose their protection if the row says so.
  is_built = if says_if_built { layout.is_built } else { plan.block(id).layout.is_built }
  plan.set_layout(id, Layout { ..layout, is_built })
  id
}

fn group_named(edit plan: Plan, parent: Id, name: Str, level: Level) -> Id {
  part_named(plan, parent, name) else plan.add_group(parent, name, level)
}

// Regrouping can bring two areas of one name together, and a row doesn't say which it's for.
fn part_named(plan: Plan, parent_id: Id, name: Str) -> Id? {
  key = name_key(name)
  parent = plan.area(parent_id)
  parts = parent.parts.filter(part => name_key(part.name) == key)
  if parts.size > 1 {
    fail paste_mistake(
      "{parent.name} has more than one {parts[0].level.noun} called {name}. Rename one of them first."
    )
  }

  parts.first()?.id
}

// `row_of` has the number of the row that added or updated each block.
fn find_namesakes(before: Plan, after: Plan, row_of: Map<Id, Int>) -> List<Namesakes> {
  var by_name = Map<Text, Namesakes>()
  for id, row in row_of {
    if before.town.has(id) { continue }
    name = after.area(id).name
    by_name.get_or_insert(name_key(name), Namesakes { name, rows: [], blocks: [] }).rows.push(row)
  }

  for block in before.town.areas_at(:block) {
    if row_of.has(block.id) { continue }
    if edit by_name.get(name_key(block.name)) is some(found) { found.blocks.push(block.id) }
  }

  by_name.values().filter(found => not found.blocks.is_empty())
}
