// kill.py loads this ahead of the built page. It takes a script's steps on real clocks, and sends
// back what the page showed at each "look".
{
  const plan = JSON.parse(new URLSearchParams(location.search).get("plan"));
  const wait = (milliseconds) => new Promise((done) => setTimeout(done, milliseconds));
  const all = (selector) => [...document.querySelectorAll(selector)];
  const nameOf = (button) => button.ariaLabel ?? button.textContent;
  const looks = [];

  for (const [key, value] of Object.entries(plan.stored)) localStorage.setItem(key, JSON.stringify(value));

  function symbolOn(step) {
    const isOn = (lane) => document.querySelector(`#cell-${lane}-${step}`).ariaPressed === "true";
    const symbol = isOn("bass") ? "b" : isOn("slap") ? "s" : "-";
    return isOn("accent") ? symbol.toUpperCase() : symbol;
  }

  const steps = {
    wait,

    async click(name) {
      all("button").find((button) => nameOf(button) === name).click();
      await wait(50);
    },

    async go(link) {
      location.hash = link;
      await wait(50);
    },

    async look() {
      await steps.click("Grooves");
      looks.push({
        pattern: Array.from({ length: 32 }, (_, step) => symbolOn(step)).join(""),
        earlier: all("[role=menuitem]").map(nameOf).filter((name) => name.startsWith("Earlier")),
      });
      await steps.click("Grooves");
    },
  };

  async function perform() {
    while (!document.querySelector("button")) await wait(0);
    for (const [step, argument] of plan.steps) await steps[step](argument);
  }

  perform().then(
    () => fetch("/looks", { method: "POST", body: JSON.stringify(looks) }),
    (error) => fetch("/error", { method: "POST", body: String(error) }),
  );
}
