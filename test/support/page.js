// Works the built page's controls and reads it back. chromium.py loads this ahead of every page.
const page = {
  all: (selector) => [...document.querySelectorAll(selector)],
  nameOf: (control) => control.ariaLabel ?? control.textContent,

  // The first button whose name begins with this.
  button: (name) => page.all("button").find((button) => page.nameOf(button).startsWith(name)),

  click(name) {
    page.button(name).click();
  },

  slide([name, setting]) {
    const slider = document.querySelector(`input[aria-label="${name}"]`);
    slider.value = setting;
    slider.dispatchEvent(new Event("input", { bubbles: true }));
  },

  // The player's part, written as in a link.
  pattern() {
    return Array.from({ length: 32 }, (_, step) => {
      const isOn = (lane) => document.querySelector(`#cell-${lane}-${step}`).ariaPressed === "true";
      const symbol = isOn("bass") ? "b" : isOn("slap") ? "s" : "-";
      return isOn("accent") ? symbol.toUpperCase() : symbol;
    }).join("");
  },
};
