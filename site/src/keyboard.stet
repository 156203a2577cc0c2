// Moving the keyboard on from a button that goes as it's pressed.
import browser

// `Window.focus` would scroll the page to the control, and take the page from under the finger.
pub fn focus_in_place(id: Str) { document.get_element_by_id(id)?.focus(prevent_scroll: true) }
