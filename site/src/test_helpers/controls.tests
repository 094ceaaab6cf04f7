// Works the page's controls.
import test_tabs { BrowserTab, open_blank_tab }

pub type Way = keys | mouse

// Presses each button or menu item in turn. The mouse can need Chromium, so the keys are quicker.
pub fn press_all(tab: BrowserTab, buttons: [Str], way: Way = :keys) {
  for button in buttons {
    match way {
      :keys => tab.press_in(button, "enter")
      :mouse => tab.click(button)
    }
  }
}

pub fn open_by_touch(width: Int, height: Int) -> BrowserTab {
  tab = open_blank_tab()
  tab.add_touch_screen()
  tab.resize(width, height)
  tab.visit("/")
  tab.set_frame_rate(4)
  tab
}
