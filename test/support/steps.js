// Takes the steps that steps.py put in the address, and posts their answers back. The scripts that
// follow this one add steps of their own, and one of them has to add `wait`.
const plan = JSON.parse(new URLSearchParams(location.search).get("plan"));

const steps = {
  click: page.click,
  slide: page.slide,

  expect_text(wanted) {
    if (!document.body.textContent.includes(wanted)) throw new Error(`nothing says "${wanted}"`);
  },

  // `beginning` is a regular expression.
  expect_link(beginning) {
    if (!location.hash.match(`^#${beginning}`)) throw new Error(`the link is "${location.hash}"`);
  },

  expect_count(wanted) {
    const shown = document.querySelector(".count.now")?.textContent;
    if (shown !== wanted) throw new Error(`the playhead is on ${shown}, and not ${wanted}`);
  },

  async expect_score_to_last(milliseconds) {
    const score = () => document.querySelector(".score").innerHTML;
    const before = score();
    await steps.wait(milliseconds);
    await new Promise(requestAnimationFrame);
    if (score() !== before) throw new Error("the score changed by itself");
  },
};

// This goes by the real clock, even if the page's is simulated.
const realTimeout = setTimeout;
const pause = (milliseconds) => new Promise((done) => realTimeout(done, milliseconds));

async function until(isReady) {
  for (const end = Date.now() + 60_000; !isReady(); await pause(5)) {
    if (Date.now() > end) throw new Error(`gave up waiting for ${isReady}`);
  }
}

async function perform(beforeEachStep = () => {}) {
  const post = (path, body) => fetch(path, { method: "POST", body });
  const answers = [];
  let doing = "opening the page";
  try {
    await until(() => page.all("button").length > 0);
    for (const [step, argument] of plan.steps) {
      doing = `${step} ${argument}`;
      await beforeEachStep();
      answers.push(await steps[step](argument));
    }
  } catch (error) {
    return post("/error", `${doing}: ${error}`);
  }

  post("/answers", JSON.stringify(answers.filter((answer) => answer !== undefined)));
}
