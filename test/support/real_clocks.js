// Takes the steps in real time, as the browser's storage needs.
{
  for (const [key, value] of Object.entries(plan.stored ?? {})) localStorage.setItem(key, JSON.stringify(value));

  // The page has this many milliseconds to answer each change.
  const reaction = 50;

  Object.assign(steps, {
    wait: pause,

    async click(name) {
      await until(() => page.button(name));
      page.click(name);
      await pause(reaction);
    },

    async slide(setting) {
      page.slide(setting);
      await pause(reaction);
    },

    async go(link) {
      location.hash = link;
      await pause(reaction);
    },

    // Answers with all that the page shows of what it has saved.
    async look() {
      await steps.click("Grooves");
      await until(() => page.all("[role=menuitem]").length > 0);
      const shown = {
        pattern: page.pattern(),
        replies: page.all(".answer").map((bracket) => `${bracket.ariaLabel}: ${bracket.ariaPressed}`),
        sliders: page.all("input[type=range]").map((slider) => slider.value),
        earlier: page.all("[role=menuitem]").map(page.nameOf).filter((name) => name.startsWith("Earlier")),
      };

      await steps.click("Grooves");
      await until(() => page.all("[role=menuitem]").length === 0);
      return shown;
    },
  });

  perform();
}
