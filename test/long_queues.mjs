#!/usr/bin/env node
// However long the queue is, the built page answers each click in under half a second.
import assert from "node:assert/strict";
import { runInPage } from "./support/built_page.mjs";

const limit = 500;

// This runs in the page. It pauses an empty cluster, takes the steps, and returns how long each
// took to be drawn, with what the page then foretold and offered.
async function play(steps) {
  const drawn = () => new Promise(done => requestAnimationFrame(() => setTimeout(done)));
  const find = label => [...document.querySelectorAll("button, input, [role^=menuitem], [role=button]")]
    .findLast(control => [control.ariaLabel, control.textContent.trim()].includes(label));

  function enter(field, value) {
    field[field.type === "checkbox" ? "checked" : "value"] = value;
    for (const name of ["input", "change"]) field.dispatchEvent(new Event(name, { bubbles: true }));
  }

  const click = label => find(label).dispatchEvent(new MouseEvent("click", { bubbles: true }));
  const actions = {
    click,
    slide: (label, value) => enter(find(label), value),
    fill(copies, priority, cores, gib, staysApart = false) {
      enter(find("Cores for each copy"), cores);
      enter(find("GiB for each copy"), gib);
      enter(find("Copies"), copies);
      enter(document.querySelector("dialog select"), priority);
      enter(document.querySelector("dialog [role=switch]"), staysApart);
    },
  };

  document.querySelector(".scenario").click();
  await drawn();
  const results = [];
  for (const [action, ...args] of [["click", "An empty cluster"], ["click", "Pause"], ...steps]) {
    await drawn();
    const start = performance.now();
    actions[action](...args);
    await drawn();
    results.push({
      step: [action, ...args].join(" "),
      ms: performance.now() - start,
      forecast: document.querySelector(".forecast")?.textContent,
      offers: [...document.querySelectorAll(".inspector .primary")].map(button => button.textContent),
    });
  }

  return results;
}

const times = (count, steps) => Array.from({ length: count }, (_, i) => steps(i)).flat();

const deploy = (...workload) => [["click", "Add a workload"], ["fill", ...workload], ["click", "Deploy"]];

const clicks = (...labels) => labels.map(label => ["click", label]);
const smallWork = times(14, () => deploy(9, "batch", 1, 2));
const useForm = [["click", "Add a workload"], ["slide", "GiB for each copy", 13]];

async function check(title, steps) {
  const results = await runInPage(play, steps);
  const slowest = results.reduce((one, other) => other.ms > one.ms ? other : one);
  console.log(`${title}: the slowest step was "${slowest.step}", at ${Math.round(slowest.ms)} ms`);
  if (slowest.ms >= limit) process.exitCode = 1;
  return results;
}

const results = await check("Copies that no machine can hold", [
  ...smallWork,
  ...times(8, () => deploy(9, "urgent", 13, 2)),
  ...useForm,
]);

assert.deepEqual(results.slice(-2).map(result => result.forecast), Array(2).fill("3 of 3 copies would start."));

// A copy can be stuck in other ways too, and each of these queues has much to place behind them.
await check("Copies that have no zone", [
  ...times(22, () => deploy(9, "urgent", 1, 1, true)),
  ...smallWork,
  ...useForm,
]);

await check("Copies of many sizes that are crowded out", [
  ...smallWork,
  ...times(20, i => deploy(9, "standard", 1, 25 + i)),
  ...useForm,
]);

await check("Copies that can't leave their machines", [
  ...times(20, () => deploy(3, "urgent", 1, 1, true)),
  ...times(60, () => clicks("Step")),
  ...clicks("Empty A1", "Empty A2", "Empty A3", "Empty A4"),
  ...smallWork,
  ...useForm,
]);

// Here a plan and a quote are on offer, and each has to play the whole queue out for its warning.
const offered = await check("A plan and a quote", [
  ...clicks("Empty A2", "Empty B2", "Empty C2"),
  ...deploy(9, "standard", 1, 25),
  ...times(9, () => clicks("Step")),
  ...clicks("Reopen A2", "Reopen B2", "Reopen C2"),
  ...deploy(1, "standard", 1, 40),
  ...smallWork,
  ...times(8, () => deploy(9, "urgent", 13, 2)),
  ...deploy(4, "urgent", 1, 30),
  ...clicks("Explain app2-1", "Step", "Preview", "Accept the quote", "Step", "Undo", "Explain app2-1"),
]);

assert.deepEqual(offered.at(-1).offers, ["Make these moves", "Accept the quote"]);

// The step in which a leak stops a copy places all that it can.
await check("A leak", [
  ...deploy(1, "urgent", 1, 48),
  ...clicks("Step", "Start a leak", "Leak in app1-1"),
  ...smallWork,
  ...times(8, () => deploy(9, "urgent", 13, 2)),
  ...clicks("Step", "Step"),
]);
