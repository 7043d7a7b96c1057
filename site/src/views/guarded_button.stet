// A button that may come to stand where another stood, as when the line above it is checked off.
// Stet drops the rest of a double tap for half a second, but a slow phone can take longer than that
// to answer the first. So this goes by when a press was made, and not by when it's heard.
import widgets/toasts

// A finger that was already on its way can't stop at once.
const milliseconds_to_notice = 400.0

// Taps that are this many pixels apart, or fewer, are in the same place.
const finger_width = 24.0

// When each batch of changes reached the screen. The buttons share this, since it's slow for
// thousands of them each to wait for a frame.
var drawn_at: List<F64> = []
var changes = 0

// Returns the number of the batch that will show what has just changed.
fn next_batch() -> Int {
  @changes += 1
  @drawn_at.size
}

task note_when_drawn {
  restart on @changes

  // The first frame draws them, but its time may be from before the page got busy.
  _ = await Window.next_frame()
  time = await Window.next_frame()
  @drawn_at.push(time)
}

fn is_before(press: PointerEvent, batch: Int, delay: F64 = 0.0) -> Bool {
  @drawn_at.get(batch) is not some(time) or press.time_stamp < time + delay
}

// `finger` is where it was, unless it was made by a mouse or a key.
data Counted { finger: (F64, F64)?, answered_in: Int }

// The latest press that counted, on any of these buttons.
var latest: Counted? = none

fn is_a_repeat(press: PointerEvent) -> Bool {
  earlier = @latest else return false
  is_in_same_place = press.click_count > 1
    or (press.touch
      and earlier.finger is some((x, y))
      and max((press.client_x - x).abs(), (press.client_y - y).abs()) <= finger_width)
  is_in_same_place and is_before(press, earlier.answered_in, delay: milliseconds_to_notice)
}

// It takes a press only if it could be seen in its place. `position` counts the lines before it.
pub view GuardedButton(on.press, children: view(), position: Int = 0, ...button) {
  var shown_in = @drawn_at.size

  task note_the_move {
    restart on position

    @shown_in = next_batch()
  }

  fn hear(press: PointerEvent) {
    if is_a_repeat(press) { return }

    // A key presses whatever has the focus, wherever that is.
    if press.click_count > 0 and is_before(press, @shown_in) {
      toasts.show("The list was changing, so that press didn’t count.", kind: :warning)
      return
    }

    finger = if press.touch { some((press.client_x, press.client_y)) } else { none }
    @latest = Counted { finger, answered_in: next_batch() }
    on.press()
  }

  <button ... on.click={hear(event)}>children()</button>
}
