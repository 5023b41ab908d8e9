#!/usr/bin/env node
// What becomes of a file that's still being read when something else is chosen.
import assert from "node:assert/strict";
import { countsHeader, withTab } from "./lib/tab.mjs";

const counts = (signIns) => `${countsHeader}\na,b,c,d,9,,,,,\na,b,c,d,,A,${signIns},0,,`;
const results = (signIns) => `${countsHeader}\na,b,c,d,,B,${signIns},0,,`;

await withTab(async (tab) => {
  const signIns = async () => (await tab.texts(".figures .amount"))[0];
  const finishReading = () => tab.run(async () => {
    globalThis.finishReading();
    await new Promise((resolve) => setTimeout(resolve, 500));
  });

  // A file named slow.csv isn't read until finishReading is called.
  await tab.run(() => {
    const read = Blob.prototype.arrayBuffer;
    Blob.prototype.arrayBuffer = async function () {
      if (this.name === "slow.csv") await new Promise((go) => (globalThis.finishReading = go));
      return read.call(this);
    };
  });

  // Of two files of counts, only the last is opened.
  await tab.click("button", "Open a file");
  await tab.offerFile("slow.csv", counts(1));
  await tab.chooseFile("quick.csv", counts(2));
  await finishReading();
  assert.equal(await signIns(), "2");

  // Two files of results are both added, in the order that they were chosen.
  await tab.click("button", "Add results");
  await tab.offerFile("slow.csv", results(10));
  await tab.offerFile("quick.csv", results(100));
  await finishReading();
  await tab.waitFor(".last-outcome p", "quick.csv");
  assert.equal(await signIns(), "112");

  // Results for one fleet never reach the next, and don't close its dialog.
  await tab.click("button", "Add results");
  await tab.offerFile("slow.csv", results(1000));
  await tab.click("dialog button", "Close");
  await tab.click("button", "Open a file");
  await tab.chooseFile("next.csv", counts(3));
  await tab.click("button", "Add results");
  await finishReading();
  assert.equal(await signIns(), "3");
  assert.deepEqual(await tab.texts("dialog h2, dialog .alert"), ["Add results"]);
});
