// The parts that all the page's forms are made of.
import widgets/dialog
import ../prompts
import ../rules/entries { Field, Mistake }

// A click outside doesn't close it, since that would lose what's been typed.
pub view FormDialog(title: Str, accept: Str, mistake: Mistake?, children: view(), on.accept) {
  <dialog.AlertDialog aria-label={title} class="form-dialog" on.close={prompts.close()}>
    <form on.submit={on.accept()}>
      <h2>{title}</h2>
      children()
      if mistake is some(found) { <p class="mistake" role="alert">{found.message}</p> }
      <footer>
        <button type="button" on.click={prompts.close()}>"Cancel"</button>
        <button class="primary">{accept}</button>
      </footer>
    </form>
  </dialog.AlertDialog>
}

pub view NameField(edit text: Text) {
  <label>
    "Name" <input id="field-name" autofocus autocomplete="off" maxlength="80" value={edit @text}/>
  </label>
}

pub view FigureField(field: Field, label: Str, edit text: Text) {
  <label>
    {label} <input
      id="field-{field.name}"
      inputmode="decimal"
      autocomplete="off"
      value={edit @text}
    />
  </label>
}

pub view FieldRow(children: view()) {
  <div class="field-row">children()</div>
}

// Takes the focus to a mistake's field, and hands the mistake back to be shown.
pub fn pointed_out(mistake: Mistake) -> Mistake {
  Window.focus("field-{mistake.field.name}")
  mistake
}
