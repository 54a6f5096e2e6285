// The parts that the forms are made of.
import widgets/dialog

// An input and its label. If what's typed is refused, Stet puts the reason after the label, inside
// the div.
pub view Field(label: Str, hint: Str = "", ...input) {
  <div>
    <label>{label} <input .../></label>
    if not hint.is_empty() { <small class="hint">{hint}</small> }
  </div>
}

// For a new account's address. With type="email", a browser would send bo@straße.de as
// bo@strasse.de. Unlike that field, this one keeps the spaces at its ends, so trim its text.
pub view NewEmailField(label: Str, ...Field) {
  <Field
    label={label}
    name="email"
    inputmode="email"
    autocapitalize="none"
    autocorrect="off"
    spellcheck="false"
    required
    ...
  />
}

// A form in a dialog, under a title and above its two buttons. The form's other attributes, such as
// `edits` and `on.submit`, are passed on to it.
pub view FormDialog(
  title: Str,
  submit_label: Str,
  can_submit: Bool = true,
  on.close,
  children: view(),
  ...form,
) {
  <dialog.AlertDialog aria-label={title} on.close={on.close()}>
    <form ...>
      <h2>{title}</h2>
      children()
      <footer>
        <button type="button" on.click={on.close()}>"Cancel"</button>
        <button class="primary" disabled={not can_submit}>{submit_label}</button>
      </footer>
    </form>
  </dialog.AlertDialog>
}
