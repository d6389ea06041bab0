#!/usr/bin/env node
// The device's date jumps while the page is in view, as when a laptop wakes. This is a script
// because the clock in Stet's page tests can't move without running the page's timers.
import assert from "node:assert/strict";
import { withChromium } from "./chromium.mjs";

// This runs in the page, before it loads. Its clock starts on Monday, March 1, 2027.
function setUp() {
  const realNow = Date.now;
  let offset = Date.parse("2027-03-01T09:00:00Z") - realNow();
  Date.now = () => realNow() + offset;

  const all = selector => [...document.querySelectorAll(selector)];
  const words = element => element.innerText.replaceAll("\u00a0", " ").trim();
  const name = control => control.ariaLabel ?? words(control.labels[0] ?? control).split("\n")[0];
  const isAnswers = key => key.endsWith("answers");

  // Each step acts at once, so no timer can come between it and a jump just before it.
  Object.assign(window, {
    jump: hours => { offset += hours * 3_600_000; },
    pause: ms => new Promise(resolve => setTimeout(resolve, ms)),
    shown: selector => all(selector).map(words).join(" "),
    control: label => all("button, select, input").find(element => name(element) === label),
    async click(target) {
      (control(target) ?? all(target)[0]).dispatchEvent(new MouseEvent("click", { bubbles: true }));
      await pause(50);
    },
    async choose(target, value) {
      const field = control(target) ?? target;
      field.value = value;
      for (const type of ["input", "change"]) field.dispatchEvent(new Event(type, { bubbles: true }));
      await pause(50);
    },
    nights: () => all(".nights label select").map(list => list.value),
    savedDiary: () => JSON.parse(localStorage[Object.keys(localStorage).find(isAnswers)]).diary,
    savedNights: () => Object.entries(savedDiary().nights).map(([on, it]) => [on, it.lodge, it.minutes]),
    async catchUp() {
      const today = `Today is ${new Date(Date.now()).toDateString().slice(0, 10).replace(" 0", " ")}.`;
      for (let i = 0; i < 40 && !shown(".question").includes(today); i++) await pause(50);
    },
  });
}

await withChromium(setUp, async openPage => {
  // Each check starts on the evening of March 1, at Bhojpatra, with a plan on the screen.
  async function check(title, steps, expected) {
    const page = await openPage();
    await page.run(async () => {
      while (!control("All well")) await pause(50);
      await click("All well");
      await choose("Tonight", "bhojpatra");
      await choose("Last night", "seto_gompa");
      await choose("2 nights ago", "dobhan");
      await choose("Flight date", "2027-03-15");
    });

    try {
      assert.equal(await page.run(() => shown(".verdict h2")), "Go on to Nak Kharka.");
      assert.deepEqual(await page.run(steps), expected);
    } catch (error) {
      console.error(`failed: ${title}\n${error.message}\n`);
      process.exitCode = 1;
    }

    await page.close();
  }

  await check("the page follows the date within two seconds", async () => {
    jump(24);
    await pause(2000);
    const asked = shown(".verdict h2");
    await click("All well");
    await choose("Tonight", "nak_kharka");
    return [asked, shown(".verdict h2"), shown(".tomorrow").includes("900 m"), nights()[1]];
  }, ["First, how is everyone?", "Rest here at Nak Kharka.", true, "bhojpatra"]);

  await check("a lodge chosen for tonight straight after a jump isn't last night's", async () => {
    jump(24);
    await choose("Tonight", "nak_kharka");
    return nights();
  }, ["", "bhojpatra", "seto_gompa", "dobhan", ""]);

  await check("it follows a clock that's put back too", async () => {
    jump(-24);
    await pause(2000);
    return nights();
  }, ["seto_gompa", "dobhan", ""]);

  await check("no list of nights or times changes anything until the page has caught up", async () => {
    const changed = [], before = JSON.stringify(savedNights());
    for (let i = 0; i < document.querySelectorAll(".nights select").length; i++) {
      for (const hours of [24, -24]) {
        const list = document.querySelectorAll(".nights select")[i];
        jump(hours);
        await choose(list, list.options[1].value);
        if (JSON.stringify(savedNights()) !== before) changed.push([i, hours]);
        jump(-hours);
        await catchUp();
      }
    }

    return changed;
  }, []);

  for (const target of ["We're at Nak Kharka", ".nak_kharka .hut"]) {
    await check(`a click on ${target} gives no lodge for a night that has passed`, `async () => {
      jump(24);
      await catchUp();
      await click("All well");
      jump(24);
      await click(${JSON.stringify(target)});
      return nights();
    }`, ["", "", "bhojpatra", "seto_gompa", "dobhan", ""]);
  }

  await check("another guest's nights end tonight", async () => {
    await click("Clear for the next guest");
    jump(24);
    await click("Ask for Mei");
    return savedNights().map(([date]) => date);
  }, ["2027-02-28", "2027-03-01", "2027-03-02"]);

  await check("All well counts for the day on which it's said", async () => {
    jump(24);
    await click("All well");
    await catchUp();
    return shown(".counsel h2");
  }, "Today you walk to Nak Kharka. Where are you sleeping tonight?");

  await check("a report of illness counts, and so do a symptom and a place", async () => {
    jump(24);
    await click("Someone is ill");
    jump(24);
    await click("Confused or hard to wake");
    jump(24);
    await choose("Where are you now?", "sallaghari");
    await catchUp();
    return [shown("h2"), control("Where are you now?").value, Object.keys(savedDiary().places)];
  }, ["Go down now, and get help.", "sallaghari", ["2027-03-04"]]);

  await check("a new notice drops none that's in force after the clock is put back", async () => {
    await click(".news summary");
    for (const [hours, date] of [[0, "2027-03-01"], [-24, "2027-03-05"]]) {
      await choose("First date", date);
      await choose("Last date", date);
      jump(-hours);
      await catchUp();
      jump(hours);
      await click("Add the notice");
    }

    await catchUp();
    return shown(".news li");
  }, "The pass is closed on Mon Mar 1 The pass is closed on Fri Mar 5");
});
