// For boxes that scroll sideways.
import browser

const ring_width = 4.0

// The browser doesn't scroll sideways to a focused control if any of it shows. This does, but only
// for the keyboard, so that nothing moves under a finger or the pointer.
pub fn follow_keyboard(box: HTMLElement) {
  box.on_focusin(_ => {
    control = (box.query_selector(":focus-visible") else return).get_bounding_client_rect()
    frame = box.get_bounding_client_rect()
    (from, to) = (control.left - ring_width, control.right + ring_width)
    box.scroll_left += min(max(0.0, to - frame.right), from - frame.left)
  })
}
