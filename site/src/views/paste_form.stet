// The form that takes many blocks at once from a spreadsheet.
import widgets/toasts
import ../prompts
import ../rules/entries { Mistake }
import ../rules/figures { counted, listed }
import ../rules/pasted_blocks { Namesakes, paste_blocks }
import ../rules/sheet { OtherHeading, columns }
import ../workspace
import ./form { FormDialog, pointed_out }

pub view PasteForm() {
  var rows = ""
  var mistake: Mistake? = none

  fn save() {
    pasted = paste_blocks(workspace.plan, @rows)
    headings = pasted.other_headings
    if not headings.is_empty() and not await confirm_headings(headings) { return }
    if not pasted.namesakes.is_empty() and not await confirm_namesakes(pasted.namesakes) { return }
    workspace.change(plan => plan = pasted.plan)
    prompts.close()
    toasts.show(
      "Added {counted(pasted.added, "block")}, and updated {pasted.updated}.",
      kind: :success,
    )
  }

  <FormDialog
    title="Paste blocks"
    accept="Add blocks"
    mistake={@mistake}
    on.accept={await save() catch found { @mistake = pointed_out(found) }}
  >
    <p>
      "Copy rows from a spreadsheet that has these columns, with land in hectares: "
      <strong>{columns.join(", ")}</strong>
      " (yes or no)."
    </p>
    <textarea
      id="field-rows"
      aria-label="Rows"
      autofocus
      wrap="off"
      spellcheck="false"
      style.height="10rem"
      placeholder="Riverside, Ashok Vihar, D4, 8, 1.6, 5.6, 100, 4.5, no"
      value={edit @rows}
    ></textarea>
    <p class="muted">
      "New sectors and neighborhoods are made as they're named. A block that's already in its neighborhood is updated, and stays built unless its row says no."
    </p>
  </FormDialog>
}

fn confirm_headings(headings: [OtherHeading]) -> Bool {
  advice = "Nothing is converted, so go back if the figures are in other units or columns."
  detail = "{headings.map(reading_of).join(" ")} {advice}"
  await workspace.confirm(
    "Are these the right columns?",
    detail,
    "Paste anyway",
    decline: "Go back",
  )
}

fn reading_of(heading: OtherHeading) -> Text {
  subject = if heading.text.is_empty() {
    "Column {heading.column + 1} has no heading, and"
  } else {
    "\"{heading.text}\""
  }

  "{subject} would be read as {columns[heading.column]}, in {heading.unit}."
}

fn confirm_namesakes(namesakes: [Namesakes]) -> Bool {
  advice = "To update a block instead, go back and give its row the sector and neighborhood that it's in now."
  detail = "{namesakes.map(describe).join(" ")} {advice}"
  await workspace.confirm("Are these new blocks?", detail, "Paste anyway", decline: "Go back")
}

fn describe(namesakes: Namesakes) -> Text {
  rows = listed(namesakes.rows.map(row => "{row}"))
  places = Set.of(namesakes.blocks.map(id => {
    workspace.plan.town.around(id, :neighborhood)?.id else panic("it's in the plan")
  }))

  opening = if namesakes.rows.size == 1 { "Row {rows} adds" } else { "Rows {rows} add" }
  "{opening} {namesakes.name}, and there's already one {listed(places.map(id => "in {workspace.full_name(id)}"))}."
}
