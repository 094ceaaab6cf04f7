// kill.py loads this ahead of the built page. It takes a script's steps on real clocks, and sends
// back what the page showed at each "look".
{
  const plan = JSON.parse(new URLSearchParams(location.search).get("plan"));
  const wait = (milliseconds) => new Promise((done) => setTimeout(done, milliseconds));
  const all = (selector) => [...document.querySelectorAll(selector)];
  const nameOf = (button) => button.ariaLabel ?? button.textContent;
  const looks = [];

  for (const [key, value] of Object.entries(plan.stored)) localStorage.setItem(key, JSON.stringify(value));

  async function until(isReady) {
    for (const end = Date.now() + 30_000; !isReady(); await wait(5)) {
      if (Date.now() > end) throw new Error(`gave up waiting for ${isReady}`);
    }
  }

  function symbolOn(step) {
    const isOn = (lane) => document.querySelector(`#cell-${lane}-${step}`).ariaPressed === "true";
    const symbol = isOn("bass") ? "b" : isOn("slap") ? "s" : "-";
    return isOn("accent") ? symbol.toUpperCase() : symbol;
  }

  const steps = {
    wait,

    async click(name) {
      const find = () => all("button").find((button) => nameOf(button).startsWith(name));
      await until(find);
      find().click();
      await wait(50);
    },

    async slide([name, setting]) {
      const slider = document.querySelector(`input[aria-label="${name}"]`);
      slider.value = setting;
      slider.dispatchEvent(new Event("input", { bubbles: true }));
      await wait(50);
    },

    async go(link) {
      location.hash = link;
      await wait(50);
    },

    async look() {
      await steps.click("Grooves");
      await until(() => all("[role=menuitem]").length > 0);
      looks.push({
        pattern: Array.from({ length: 32 }, (_, step) => symbolOn(step)).join(""),
        replies: all(".answer").map((bracket) => `${bracket.ariaLabel}: ${bracket.ariaPressed}`),
        sliders: all("input[type=range]").map((slider) => slider.value),
        earlier: all("[role=menuitem]").map(nameOf).filter((name) => name.startsWith("Earlier")),
      });
      await steps.click("Grooves");
      await until(() => all("[role=menuitem]").length === 0);
    },
  };

  async function perform() {
    await until(() => all("button").length > 0);
    for (const [step, argument] of plan.steps) {
      await steps[step](argument).catch((error) => Promise.reject(`${step} ${argument}: ${error}`));
    }
  }

  perform().then(
    () => fetch("/looks", { method: "POST", body: JSON.stringify(looks) }),
    (error) => fetch("/error", { method: "POST", body: String(error) }),
  );
}
