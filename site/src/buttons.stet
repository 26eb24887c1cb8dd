// The buttons that several views share.
import icons { Icon }

// `label` is both its tooltip and its name for a screen reader.
pub view IconButton(label: Str, icon: icons.Drawing, ...button) {
  <button type="button" class="ghost icon" aria-label={label} data-tip={label} ...>
    <Icon name={icon}/>
  </button>
}

// Removes the row or the card that it's on.
pub view RemoveButton(label: Str, on.press) {
  <IconButton
    label={label}
    icon={icons.trash_2}
    on.click={if is_first_click(event) { on.press() }}
  />
}

// Accepts what a card offers, after which the offer goes.
pub view AcceptButton(children: view(), on.press, ...button) {
  <button class="small" on.click={if is_first_click(event) { on.press() }} ...>
    children()
  </button>
}

// Those buttons go when they're pressed, so the second half of a double click would land on the one
// that takes their place.
fn is_first_click(event: PointerEvent) -> Bool { event.click_count <= 1 }
