// The barcode field, and keeping the focus in it. A scanner types wherever the focus is, and its
// closing Enter would press a button there.
import browser
import ./layout { Field }

// A screen has one barcode field at most.
const field_id = "barcode"

pub view BarcodeField(label: Str, ...input) {
  <Field
    label={label}
    id={field_id}
    name="scanned"
    required
    autocomplete="off"
    spellcheck="false"
    ...
  />
}

pub fn focus() { Window.focus(field_id) }

// Each screen that lists or scans books draws this. A scan's first key takes the focus to the
// barcode field. On one's own card, which has none, it just takes it off any button.
pub view CatchScans() {
  <span hidden on.mount={document.on_keydown(event => catch_key(event), capture: true)}></span>
}

const takes_keys =
  "dialog, [role=dialog], [role=menu], select, textarea, input:not([type=checkbox])"

fn catch_key(event: KeyboardEvent) {
  // Space and Enter still press a button.
  if event.key.char_count() != 1 or event.key == " " { return }
  if event.ctrl_key or event.alt_key or event.meta_key { return }
  focused = document.active_element else return
  if focused.closest(takes_keys) is not none { return }

  if document.get_element_by_id(field_id)?.as<HTMLInputElement>() is some(field) {
    field.focus()
    field.select()  // Half a barcode would be joined to this one.
  } else if focused.as<HTMLElement>() is some(control) {
    control.blur()
  }
}
