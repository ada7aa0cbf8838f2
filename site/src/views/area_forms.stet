// The forms that add and change sectors, neighborhoods and blocks.
import ../prompts
import ../rules/area { Area }
import ../rules/block { Block, Site }
import ../rules/entries { BlockEntry, Mistake, read_name }
import ../rules/figures { counted, hectares }
import ../rules/plan { Refusal }
import ../workspace
import ./form { FieldRow, FigureField, FormDialog, NameField, pointed_out }

pub view AddGroupForm(parent: Area) {
  level = parent.level.below()

  <NameForm
    title="New {level.noun} in {parent.name}"
    accept="Add"
    name=""
    on.name={
      name = value
      id = workspace.change(plan => plan.add_group(parent.id, name, level)) catch _ { return }
      workspace.select(id)
    }
  />
}

pub view RenameForm(area: Area) {
  <NameForm
    title="Rename {area.name}"
    accept="Save"
    name={area.name}
    on.name={workspace.change(plan => plan.rename(area.id, value))}
  />
}

view NameForm(title: Str, accept: Str, name: Str, on.name: Text) {
  var typed: Text = name
  var mistake: Mistake? = none

  fn submit() {
    on.name(read_name(@typed) catch found {
      @mistake = pointed_out(found)
      return
    })

    prompts.close()
  }

  <FormDialog title={title} accept={accept} mistake={@mistake} on.accept={submit()}>
    <NameField text={edit @typed}/>
  </FormDialog>
}

// `area` is the block to change, or the neighborhood to add one to.
pub view BlockForm(area: Area) {
  var entry = first_entry(area)
  var mistake: Mistake? = none

  live is_new = area.block is none

  fn save() {
    (name, layout) = (read_name(@entry.name), @entry.layout())
    workspace.change(plan => {
      if area.block is none {
        _ = plan.add_block(area.id, name, layout)
      } else {
        plan.rename(area.id, name)
        plan.set_layout(area.id, layout)
      }
    }) catch refusal {
      held = hectares(area.land().amenities)
      fail Mistake { field: :size, message: "{refusal.explanation()} Its sites take {held} ha." }
    }

    prompts.close()
  }

  <FormDialog
    title={if @is_new { "New block in {area.name}" } else { "Edit {area.name}" }}
    accept={if @is_new { "Add" } else { "Save" }}
    mistake={@mistake}
    on.accept={save() catch found { @mistake = pointed_out(found) }}
  >
    <NameField text={edit @entry.name}/>
    <FieldRow>
      <FigureField field={:size} label="Size (ha)" text={edit @entry.size}/>
      <FigureField field={:roads} label="Roads (ha)" text={edit @entry.roads}/>
      <FigureField field={:housing} label="Planned housing (ha)" text={edit @entry.housing}/>
    </FieldRow>
    <FieldRow>
      <FigureField
        field={:density}
        label="Homes per hectare of housing"
        text={edit @entry.density}
      />
      <FigureField field={:household} label="People per home" text={edit @entry.household}/>
    </FieldRow>
    <label>
      <input type="checkbox" checked={edit @entry.is_built}/>
      "Already built, so its homes can't give way to amenities"
    </label>
    <p class="muted forecast">{forecast(@entry, area.block?.sites else [])}</p>
  </FormDialog>
}

// A new block starts out like the last one in its neighborhood.
fn first_entry(area: Area) -> BlockEntry {
  if area.block is some(block) { return BlockEntry.of(area.name, block.layout) }
  BlockEntry.of("", (area.parts.last()?.block else return BlockEntry {}).layout)
}

fn forecast(entry: BlockEntry, sites: [Site]) -> Text {
  layout = entry.layout() catch _ { return "These figures don't make a block yet." }
  block =
    Block.fitting(layout, sites) else return "That leaves too little land for the block's sites."
  left = hectares(block.land().unassigned)
  "That's {counted(block.homes(), "home")} for {counted(block.residents(), "resident")}, with {left} ha unassigned."
}
