// The page's keyboard shortcuts.
import browser
import widgets/shortcuts { Command }
import ./playback/by_hand
import ./session
import ./transport

pub type Shortcut = play | bass | slap | record | practice | ask_again | undo | redo

pub const commands: List<Command<Shortcut>> = [
  Command { id: Shortcut.play, label: "Play or stop", keys: "space" },
  Command { id: Shortcut.bass, label: "Thump the bass", keys: "f" },
  Command { id: Shortcut.slap, label: "Slap the edge", keys: "j" },
  Command { id: Shortcut.record, label: "Tap it in", keys: "r" },
  Command { id: Shortcut.practice, label: "Practice or stop", keys: "p" },
  Command { id: Shortcut.ask_again, label: "Ask again", keys: "a" },
  Command { id: Shortcut.undo, label: "Undo", keys: "mod+z" },
  Command { id: Shortcut.redo, label: "Redo", keys: "mod+shift+z" },
]

var listener = shortcuts.Listener()

// A key that's pressed with nothing focused reaches the page as a copy, which is made while the
// browser's own event is under way, and is stamped only then.
var original: KeyboardEvent? = none

task catch_originals {
  window.on_keydown(event => if not is_original_under_way() { @original = event }, capture: true)
  await sleep(forever)
}

fn is_original_under_way() -> Bool { @original is some(event) and event.event_phase != 0 }

fn time_pressed(key: KeyEvent) -> F64 {
  (some(first), some(heard)) = (@original, browser.event_of(key.handle)) else return key.time_stamp
  key.time_stamp - (heard.time_stamp - first.time_stamp)
}

pub fn press(key: KeyEvent) {
  if belongs_to_a_control(key) { return }
  shortcut = @listener.press(key, commands) else return
  if key.repeat and shortcut is not :undo | :redo { return }

  match shortcut {
    :play => transport.toggle_playing()
    :bass => by_hand.strike(:bass, time_pressed(key))
    :slap => by_hand.strike(:slap, time_pressed(key))
    :record => transport.toggle_recording()
    :practice => transport.toggle_practicing()
    :ask_again => session.ask_again()
    :undo => session.go_back()
    :redo => session.go_forward()
  }
}

// A menu keeps its keys, and Space presses an ordinary button or a switch. But after a click on the
// score or the drum, Space should start the music and not undo that click, so those take only
// Enter.
fn belongs_to_a_control(key: KeyEvent) -> Bool {
  has_focus("[role=menu], [role=menuitem]")
    or (key.key == " " and has_focus("button:not(.plain), [role=switch]"))
}

fn has_focus(selector: Str) -> Bool {
  Window.find(selector, "id").any(((_, is_focused)) => is_focused)
}
