// Short messages to the player, which go away by themselves.
import widgets/toasts

// A message that's already showing is dismissed first. So there's just one, and it gets its full
// time and is announced again.
pub action show(text: Text, kind: toasts.Kind = :info) {
  queue if running

  if Window.find(".toast", "").find_where(((shown, _)) => shown.contains(text)) is some(index) {
    Window.click_match(".toast-dismiss", index)
    await next_draw()
  }

  toasts.show(text, kind: kind)
  await next_draw()  // The next message has to be able to find this one.
}
