// The form that adds or changes a standard.
import widgets/toasts
import ../prompts
import ../rules/entries { Mistake, StandardEntry }
import ../rules/figures { counted }
import ../rules/level { Level }
import ../rules/standard { Category, Standard }
import ../workspace
import ./form { FieldRow, FigureField, FormDialog, NameField, pointed_out }

pub view StandardForm(edited: Standard?) {
  var entry = if edited is some(standard) { StandardEntry.of(standard) } else { StandardEntry {} }
  var mistake: Mistake? = none

  fn save() {
    standard = @entry.standard(edited?.id else workspace.plan.unused_id(), workspace.plan.standards)
    released = workspace.change(plan => plan.set_standard(standard)) catch refusal {
      fail Mistake { field: :people, message: refusal.explanation() }
    }

    prompts.close()
    if released > 0 {
      toasts.show(
        "Released {counted(released, "reserved site")} that no longer fitted.",
        kind: :warning,
        duration: 10s,
      )
    }
  }

  <FormDialog
    title={if edited is none { "New standard" } else { "Edit standard" }}
    accept="Save"
    mistake={@mistake}
    on.accept={save() catch found { @mistake = pointed_out(found) }}
  >
    <NameField text={edit @entry.name}/>
    <FieldRow>
      <label>
        "Kind"
        <select value={edit @entry.category}>
          for category in Category.all { <option value={category.name}>{category.label}</option> }
        </select>
      </label>
      <label>
        "Provided in each"
        <select value={edit @entry.level}>
          for level in Level.all { <option value={level.name}>{level.label}</option> }
        </select>
      </label>
    </FieldRow>
    <FieldRow>
      <FigureField field={:people} label="Population one site serves" text={edit @entry.serves}/>
      <FigureField field={:land} label="Land for a site (ha)" text={edit @entry.land}/>
    </FieldRow>
    if edited is not none {
      <p class="muted">"Sites that are already reserved take on the new figures."</p>
    }
  </FormDialog>
}
