// A browser moves a slider as soon as a finger lands on it, though that finger may be about to
// scroll the page. So here, what a finger sets is held back until it has tapped or gone sideways.
import browser

// By the time that a finger has gone this many pixels, a browser has decided whether to scroll.
const slack = 16.0

type Finger = not_in_doubt | landed(x: F64, y: F64, scroll: F64) | scrolling

// Its owner offers it each setting that the slider takes, and hears of those that were meant.
pub helper grip<T: Copy + Owned>(on.set: T) {
  var finger = Finger.not_in_doubt
  var held_back: T? = none

  pub fn offer(setting: T) {
    if @finger == :not_in_doubt { on.set(setting) } else { @held_back = setting }
  }

  pub fn land(event: PointerEvent) {
    @finger = if event.touch or event.pen {
      :landed(event.client_x, event.client_y, window.scroll_y)
    } else {
      :not_in_doubt
    }

    @held_back = none
  }

  pub fn move(event: PointerEvent) {
    :landed(x, y, _) = @finger else return
    if (event.client_x - x).abs() > max((event.client_y - y).abs(), slack) { accept() }
  }

  // If the page has moved under the finger, it only came down to stop a glide.
  pub fn lift() {
    if @finger is :landed(_, _, scroll) and scroll == window.scroll_y { accept() }
  }

  // The browser has taken the finger over. It may go on moving the slider until the touch ends.
  pub fn cancel() { @finger = :scrolling }

  pub fn let_go() { @finger = :not_in_doubt }

  fn accept() {
    let_go()
    if @held_back.take() is some(setting) { on.set(setting) }
  }
}

// Tells a grip what the pointer does to the slider inside. An element that heard both pointerdown
// and pointermove would take the mouse away from that slider, so there are two.
pub view Gripped<T: Copy + Owned>(held: grip<T>, children: view()) {
  <div style.display="contents" on.pointerdown={held.land(event)}>
    <div
      style.display="contents"
      on.pointermove={held.move(event)}
      on.pointerup={held.lift()}
      on.pointercancel={held.cancel()}
      on.touchend={held.let_go()}
      on.touchcancel={held.let_go()}
      on.keydown={held.let_go()}
    >
      children()
    </div>
  </div>
}

pub view Slider(setting: Int, on.set: Int, ...input) {
  live held = grip<Int>(on.set: on.set(value))

  <Gripped held={@held}>
    <input type="range" value={setting} on.input={@held.offer(value)} .../>
  </Gripped>
}
