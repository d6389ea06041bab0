#!/usr/bin/env node
// The device's date jumps while the page is in view, as when a laptop wakes. This is a script
// because the clock in Stet's page tests can't move without running the page's timers.
import assert from "node:assert/strict";
import { withChromium } from "./chromium.mjs";

// This runs in the page, before it loads. Its clock starts on Monday, March 1, 2027.
function setUp() {
  const realNow = Date.now;
  let offset = Date.parse("2027-03-01T09:00:00Z") - realNow();
  Date.now = () => realNow() + offset;

  const all = selector => [...document.querySelectorAll(selector)];
  const words = element => element.innerText.replaceAll("\u00a0", " ").trim();
  const name = control => control.ariaLabel ?? words(control.labels[0] ?? control).split("\n")[0];

  // Each step acts at once, so no timer can come between it and a jump just before it.
  Object.assign(window, {
    jump: hours => { offset += hours * 3_600_000; },
    pause: ms => new Promise(resolve => setTimeout(resolve, ms)),
    shown: selector => all(selector).map(words).join(" "),
    control: label => all("button, select, input").find(element => name(element) === label),
    async click(target) {
      (control(target) ?? all(target)[0]).dispatchEvent(new MouseEvent("click", { bubbles: true }));
      await pause(50);
    },
    async choose(label, value) {
      const field = control(label);
      field.value = value;
      for (const type of ["input", "change"]) field.dispatchEvent(new Event(type, { bubbles: true }));
      await pause(50);
    },
    nights: () => all(".nights label select").map(list => list.value),
  });
}

await withChromium(setUp, async openPage => {
  // Each check starts on the evening of March 1, at Bhojpatra, with a plan on the screen.
  async function check(title, steps, expected) {
    const page = await openPage();
    await page.run(async () => {
      while (!control("All well")) await pause(50);
      await click("All well");
      await choose("Tonight", "bhojpatra");
      await choose("Last night", "seto_gompa");
      await choose("2 nights ago", "dobhan");
      await choose("Flight date", "2027-03-15");
    });

    try {
      assert.equal(await page.run(() => shown(".verdict h2")), "Go on to Nak Kharka.");
      assert.deepEqual(await page.run(steps), expected);
    } catch (error) {
      console.error(`failed: ${title}\n${error.message}\n`);
      process.exitCode = 1;
    }

    await page.close();
  }

  await check("the page follows the date within two seconds", async () => {
    jump(24);
    await pause(2000);
    const asked = shown(".verdict h2");
    await click("All well");
    await choose("Tonight", "nak_kharka");
    return [asked, shown(".verdict h2"), shown(".tomorrow").includes("900 m"), nights()[1]];
  }, ["First, how is everyone?", "Rest here at Nak Kharka.", true, "bhojpatra"]);

  await check("a lodge chosen for tonight straight after a jump isn't last night's", async () => {
    jump(24);
    await choose("Tonight", "nak_kharka");
    return nights();
  }, ["", "bhojpatra", "seto_gompa", "dobhan", ""]);
});
