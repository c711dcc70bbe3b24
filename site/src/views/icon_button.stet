// A button that shows only an icon. Its label is its tooltip, and what a screen reader says.
pub view IconButton(label: Str, children: view(), ...button) {
  <button type="button" class="ghost icon small" aria-label={label} data-tip={label} ...>
    children()
  </button>
}
