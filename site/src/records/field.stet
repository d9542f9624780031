// A form's field, with the reason under it if it's refused.

// `id` is that of the input inside it.
pub view Field(id: HtmlName, label: Str, problem: Text?, children: view()) {
  <div id="{id}-field" class="field-and-reason">
    <label>{label} children()</label>
    if problem is some(message) { <p class="problem" role="alert">{message}</p> }
  </div>
}

// On a phone, the field may be far above the button that was pressed.
pub fn point_out(id: Str) {
  Window.focus(id)
  Window.scroll_into_view("{id}-field")
}
