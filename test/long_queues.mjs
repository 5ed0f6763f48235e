#!/usr/bin/env node
// However long the queue is, the built page answers each click in under half a second.
import assert from "node:assert/strict";
import { runInPage } from "./support/built_page.mjs";

const limit = 500;

// This runs in the page. It pauses an empty cluster, takes the steps, and returns how long each
// took to be drawn, with what the form then foretold.
async function play(steps) {
  const drawn = () => new Promise(done => requestAnimationFrame(() => setTimeout(done)));
  const find = label => [...document.querySelectorAll("button, input, [role^=menuitem], [role=button]")]
    .findLast(control => [control.ariaLabel, control.textContent.trim()].includes(label));

  function enter(field, value) {
    field[field.type === "checkbox" ? "checked" : "value"] = value;
    for (const name of ["input", "change"]) field.dispatchEvent(new Event(name, { bubbles: true }));
  }

  const click = label => find(label).dispatchEvent(new MouseEvent("click", { bubbles: true }));
  const actions = {
    click,
    slide: (label, value) => enter(find(label), value),
    fill(priority, cores, gib, staysApart = false) {
      enter(find("Cores for each copy"), cores);
      enter(find("GiB for each copy"), gib);
      enter(find("Copies"), 9);
      enter(document.querySelector("dialog select"), priority);
      enter(document.querySelector("dialog [role=switch]"), staysApart);
    },
  };

  document.querySelector(".scenario").click();
  await drawn();
  const results = [];
  for (const [action, ...args] of [["click", "An empty cluster"], ["click", "Pause"], ...steps]) {
    await drawn();
    const start = performance.now();
    actions[action](...args);
    await drawn();
    const forecast = document.querySelector(".forecast")?.textContent;
    results.push({ step: [action, ...args].join(" "), ms: performance.now() - start, forecast });
  }

  return results;
}

const times = (count, steps) => Array.from({ length: count }, (_, i) => steps(i)).flat();

// Deploys a workload of nine copies.
const deploy = (...workload) => [["click", "Add a workload"], ["fill", ...workload], ["click", "Deploy"]];

const useForm = [["click", "Add a workload"], ["slide", "GiB for each copy", 13]];

async function check(title, steps) {
  const results = await runInPage(play, steps);
  const slowest = results.reduce((one, other) => other.ms > one.ms ? other : one);
  console.log(`${title}: the slowest step was "${slowest.step}", at ${Math.round(slowest.ms)} ms`);
  if (slowest.ms >= limit) process.exitCode = 1;
  return results;
}

const results = await check("Copies that no machine can hold", [
  ...times(14, () => deploy("batch", 1, 2)),
  ...times(8, () => deploy("urgent", 13, 2)),
  ...useForm,
]);

assert.deepEqual(results.slice(-2).map(result => result.forecast), Array(2).fill("3 of 3 copies would start."));
