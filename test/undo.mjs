#!/usr/bin/env node
// Undo is offered for the last 1,000 changes, and then goes.
import assert from "node:assert/strict";
import { withTab } from "./lib/tab.mjs";

await withTab(async (tab) => {
  const testers = async () => (await tab.texts(".figures .amount"))[1];

  // Each wave adds one tester to Harbor City's 325.
  await tab.type("#limit", "1");
  await tab.type("#target", "100");
  for (let wave = 0; wave < 1002; wave++) await tab.click("button", "Run this wave");
  assert.equal(await testers(), "1,327");

  for (let step = 0; step < 1000; step++) await tab.click("button", "Undo");
  assert.equal(await testers(), "327");
  assert.match((await tab.texts(".last-outcome p"))[0], /^Wave 2 ran/);
  assert.deepEqual(await tab.texts(".last-outcome button"), []);

  await tab.click("button", "Run this wave");
  assert.deepEqual(await tab.texts(".last-outcome button"), ["Undo"]);
});
