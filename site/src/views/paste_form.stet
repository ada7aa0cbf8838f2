// The form that takes many blocks at once from a spreadsheet.
import widgets/toasts
import ../prompts
import ../rules/entries { Mistake }
import ../rules/figures { counted }
import ../rules/pasted_blocks { columns, paste_blocks }
import ../workspace
import ./form { FormDialog, pointed_out }

pub view PasteForm() {
  var rows = ""
  var mistake: Mistake? = none

  fn save() {
    pasted = paste_blocks(workspace.plan, @rows)
    workspace.change(plan => plan = pasted.plan)
    prompts.close()
    toasts.show(
      "Added {counted(pasted.added, "block")}, and updated {pasted.updated}.",
      kind: :success,
    )
  }

  <FormDialog
    title="Paste blocks"
    accept="Add blocks"
    mistake={@mistake}
    on.accept={save() catch found { @mistake = pointed_out(found) }}
  >
    <p>
      "Copy rows from a spreadsheet that has these columns, with land in hectares: "
      <strong>{columns.join(", ")}</strong>
      " (yes or no)."
    </p>
    <textarea
      id="field-rows"
      aria-label="Rows"
      autofocus
      wrap="off"
      spellcheck="false"
      style.height="10rem"
      placeholder="Riverside, Ashok Vihar, D4, 8, 1.6, 5.6, 100, 4.5, no"
      value={edit @rows}
    ></textarea>
    <p class="muted">
      "New sectors and neighborhoods are made as they're named. A block that's already in its neighborhood is updated, and stays built unless its row says no."
    </p>
  </FormDialog>
}
