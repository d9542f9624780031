// A form's field, with the reason under it if it's refused.

// `id` is that of the input inside it.
pub view Field(id: HtmlName, label: Str, problem: Text?, children: view()) {
  <div id="{id}-field" class="field-and-reason">
    <label>{label} children()</label>
    if problem is some(message) { <p class="problem" role="alert">{message}</p> }
  </div>
}

// A field for inches. Other attributes and handlers go to its input.
pub view LengthField(id: HtmlName, label: Str, edit typed: Text, problem: Text?, ...input) {
  <Field id={id} label={label} problem={problem}>
    <input
      id={id}
      aria-label={label}
      aria-invalid={problem is not none}
      autocomplete="off"
      value={edit @typed}
      ...
    />
  </Field>
}

// On a phone, the field may be far above the button that was pressed.
pub fn point_out(id: Str) {
  Window.focus(id)
  Window.scroll_into_view("{id}-field")
}
