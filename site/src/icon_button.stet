import icons { Drawing, Icon }

// A button with no words, whose label is read out and shown as its tooltip.
pub view IconButton(label: Str, icon: Drawing, ...button) {
  <button class="ghost icon" aria-label={label} data-tip={label} ...><Icon name={icon}/></button>
}
