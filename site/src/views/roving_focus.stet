// For a list in which Tab stops at just one item, and the arrow keys go to the others.
import widgets/list_keys { Axis }

// `id_of` gives the id of the element at a position. The focus stops at the list's ends, and a key
// with Alt or Meta is left to the browser.
pub fn move_focus(
  event: KeyEvent,
  axis: Axis,
  current: Size,
  count: Size,
  id_of: fn(Size) -> Text,
) {
  move = list_keys.move_for(event.key, axis) else return
  if event.alt or event.meta { return }
  event.prevent_default()
  next = list_keys.item_after(move, current, count, :stop, _ => true) else return
  Window.focus(id_of(next))
}
