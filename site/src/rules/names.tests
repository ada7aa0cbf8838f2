// Each rule that compares names is run twice, with plain spaces and with others, and has to give
// the same answer.
import random { Rng }
import ./block { Site }
import ./double_entry { earlier_entries }
import ./entries { StandardEntry }
import ./pasted_blocks { paste_blocks }
import ./plan { Plan }
import ./plan_file
import ./samples { clinic, facility, school, small_plan }
import ./sheet { columns }
import ./standard { Standard }

const spaces: List<Text> = [
  " ",
  "\u{a0}",
  "\u{1680}",
  "\u{2003}",
  "\u{2009}",
  "\u{200b}",
  "\u{202f}",
  "\u{205f}",
  "\u{3000}",
  "\u{feff}",
]

// Both runs draw the same numbers, and so the same names.
type Typist { rng: Rng, is_plain: Bool }

fn Typist.typed(edit self, text: Str) -> Text {
  var typed = ""
  for at, word in text.split(' ').list() {
    gap = List.filled_by(@rng.between(1, 3), _ => spaces[@rng.below(spaces.size)]).join("")
    if at > 0 {
      typed.add(if @is_plain { " " } else { gap })
    }

    typed.add(word)
  }

  typed
}

// There are few of these, so that they often meet.
fn Typist.name(edit self) -> Text {
  names = ["Fort Ward", "Fort Ward", "FORT WARD", "Fort Ward copy", "Fort Ward #2", "Old Mill"]
  @typed(names[@rng.below(names.size)])
}

fn Typist.plan(edit self) -> Plan {
  var plan = small_plan()
  for id in plan.town.ids() { plan.rename(id, @name()) }
  for standard in [school, clinic] {
    _ = plan.set_standard(Standard { ..standard, name: @name() })
  }

  for block in [3, 4, 6, 9] {
    plan.add_site(block, Site { ..facility(school, 100), name: @name() })
  }

  plan
}

fn without_spaces(take text: Text) -> Text {
  for space in spaces { text = text.replace(space, "") }
  text
}

fn expect_same<R: Equal + Owned, E>(seed: u32, answer: fn(edit Typist, Plan) -> R fails E) {
  var plain = Typist { rng: random.new(seed), is_plain: true }
  var other = Typist { rng: random.new(seed), is_plain: false }
  (plain_plan, other_plan) = (plain.plan(), other.plan())
  expect answer(edit other, other_plan) == answer(edit plain, plain_plan)
}

fn outcome_of_paste(edit typist: Typist, plan: Plan) -> Text {
  var heading = columns
  heading.swap(6, [6, 6, 7][typist.rng.below(3)])
  rows = List.filled_by(typist.rng.between(1, 2), _ => {
    "{typist.name()},{typist.name()},{typist.name()},9,1,6,100,4"
  })

  pasted = paste_blocks(plan, ([typist.typed(heading.join(","))] + rows).join("\n")) catch mistake {
    return without_spaces(mistake.message)
  }

  asked = (pasted.other_headings, pasted.namesakes.map(found => (found.rows, found.blocks)))
  without_spaces("{pasted.added}, {pasted.updated}, {asked}, {plan_file.to_text(pasted.plan)}")
}

test "spaces don't change what a paste matches, asks or refuses" (seed: u32) {
  expect_same(seed, (typist, plan) => outcome_of_paste(edit typist, plan))
}

test "spaces don't change which facilities are asked about" (seed: u32) {
  expect_same(seed, (typist, plan) => {
    site = Site { ..facility(school, 100), name: typist.name() }
    earlier_entries(plan, 3, site, none).map(found => found.place)
  })
}

test "spaces don't change whether a standard's name is taken" (seed: u32) {
  expect_same(seed, (typist, plan) => {
    entry = StandardEntry { ..StandardEntry.of(school), name: typist.name() }
    _ = entry.standard(903, plan.standards) catch _ { return false }
    true
  })
}

test "spaces don't change a duplicate's name, or an area's label" (seed: u32) {
  expect_same(seed, (typist, plan) => {
    var changed = plan
    for _ in 0..3 { _ = changed.duplicate(typist.rng.between(1, 9)) }
    changed.town.full_names().values().map(label => without_spaces(label))
  })
}

test "a saved plan opens with its names as they were typed, however alike" (seed: u32) {
  var typist = Typist { rng: random.new(seed), is_plain: false }
  plan = typist.plan()
  expect plan_file.from_text(plan_file.to_text(plan)) == plan
}

test "a space still counts, where the other name has none" {
  expect name_key("Ward 11") != name_key("Ward 1 1")
  expect name_key(" Ward\t1\n1 ") == name_key("ward 1 1")
}
