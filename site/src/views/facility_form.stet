// The form for a facility that's already there.
import ../prompts
import ../rules/area { Area }
import ../rules/block { Id }
import ../rules/double_entry { earlier_entries }
import ../rules/entries { FacilityEntry, Field, Mistake }
import ../rules/figures { listed }
import ../rules/plan { PlacedSite }
import ../workspace
import ./form { FieldRow, FigureField, FormDialog, NameField, pointed_out }
import ./sites { focus_site }

// It can stand in any block of `area`. `replaced` is the facility that's being changed, or the
// reserved site that has been built on.
pub view FacilityForm(area: Area, replaced: PlacedSite?) {
  var entry = if replaced is some(placed) {
    FacilityEntry.of(placed.site)
  } else {
    FacilityEntry { standard: workspace.plan.standards.first()?.id }
  }

  var block: Id = replaced?.place.block else area.areas_at(:block)[0].id
  var mistake: Mistake? = none

  fn save() {
    (site, block_id) = (@entry.site(), @block)
    earlier = earlier_entries(workspace.plan, block_id, site, replaced)
    if not earlier.is_empty() and not await confirm_another(earlier, block_id) { return }
    match replaced {
      some(placed) =>
        focus_site(workspace.change(plan => plan.replace_site(placed.place, block_id, site)))
      none => workspace.change(plan => plan.add_site(block_id, site))
    } catch refusal {
      field: Field = if refusal is :overshared(..) { :people } else { :land }
      fail Mistake { field, message: refusal.explanation() }
    }

    prompts.close()
  }

  <FormDialog
    title="Existing facility"
    accept="Save"
    mistake={@mistake}
    on.accept={await save() catch found { @mistake = pointed_out(found) }}
  >
    <NameField text={edit @entry.name}/>
    <FieldRow>
      <label>
        "Counts toward"
        <select value={edit @entry.standard}>
          for standard in workspace.plan.standards {
            <option value={standard.id}>{standard.name}</option>
          }
          <option value="">"No standard"</option>
        </select>
      </label>
      <label>
        "Stands in"
        <select value={edit @block}>
          for choice in area.areas_at(:block) key choice.id {
            <option value={choice.id}>{workspace.full_name(choice.id)}</option>
          }
        </select>
      </label>
    </FieldRow>
    <FieldRow>
      <FigureField field={:land} label="Land (ha)" text={edit @entry.land}/>
      if @entry.standard is not none {
        <FigureField field={:people} label="Population it can serve" text={edit @entry.capacity}/>
      }
    </FieldRow>
    <p class="muted forecast">{forecast(@entry.standard, @block, replaced)}</p>
  </FormDialog>
}

fn confirm_another(earlier: [PlacedSite], block: Id) -> Bool {
  standard = workspace.plan.standard(earlier[0].site.standard) else panic("it has a standard")
  catchment = workspace.plan.catchment_around(block, standard) else panic("it's in the plan")
  are_all_inside = earlier.all(placed => catchment.has(placed.place.block))
  has = if are_all_inside { "has" } else { "has places at" }
  places =
    Set.of(earlier.map(placed => placed.place.block)).map(id => "in {workspace.full_name(id)}")
  detail = "{workspace.full_name(catchment.id)} already {has} {earlier[0].site.name} {listed(places)}. A facility that's entered twice is credited twice, which can hide a shortage."
  await workspace.confirm("Is this another facility?", detail, "Save anyway", decline: "Go back")
}

fn forecast(standard_id: Id?, block: Id, replaced: PlacedSite?) -> Text {
  standard = workspace.plan.standard(standard_id)
    else return "It takes up amenity land, and meets no shortfall."
  catchment = workspace.plan.catchment_around(block, standard) else return ""
  is_shared = replaced is some(was)
    and was.site.standard == standard_id
    and was.site.shares.any(share => share.to != catchment.id)
  extent = if is_shared { ", apart from the places that it shares" } else { " alone" }
  "It's credited to {catchment.name}{extent}. Count the whole population that it serves, and not its seats or beds."
}
