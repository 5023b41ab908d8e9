#!/usr/bin/env node
// The evidence keeps its colors when it's printed without backgrounds, and in forced colors.
import assert from "node:assert/strict";
import { inflateSync } from "node:zlib";
import { withTab } from "./lib/tab.mjs";

const displays = [{ media: "print" }, { forcedColors: "active" }];
const red = [189, 51, 43];

// Runs in the page. Gives each match's fill, or none if it's clear or a printer would leave it out.
function fills(selector) {
  return [...document.querySelectorAll(selector)].map((element) => {
    const { backgroundColor, backgroundImage, printColorAdjust } = getComputedStyle(element);
    if (matchMedia("print").matches && printColorAdjust !== "exact") return "none";
    if (backgroundImage !== "none") return backgroundImage;
    return backgroundColor.endsWith(", 0)") ? "none" : backgroundColor;
  });
}

// The colors that a real printout fills its rectangles with.
async function printedColors(tab) {
  const { data } = await tab.send("Page.printToPDF", { printBackground: false });
  const file = Buffer.from(data, "base64").toString("latin1");
  const streams = file.split(/FlateDecode\s+\/Length \d+>> stream\n/).slice(1);
  const drawing = streams.map((it) => inflateSync(Buffer.from(it, "latin1")).toString()).join("");
  return [...drawing.matchAll(/([\d.]+) ([\d.]+) ([\d.]+) rg\n(?:.* gs\n)?.* re\nf\n/g)]
    .map((match) => match.slice(1).map((part) => Math.round(part * 255)).join());
}

await withTab(async (tab) => {
  await tab.click("button", "Run this wave");
  for (const display of displays) {
    await tab.show(display);
    const failing = ".tile[aria-label^='Windows 10 · Chrome · USB reader · Shared counter']";
    assert.deepEqual(await tab.run(fills, failing), [`rgb(${red.join(", ")})`]);

    const unknown = await tab.run(fills, ".tile[data-standing=unknown]");
    assert.equal(unknown.filter((it) => it.startsWith("repeating-linear-gradient")).length, 16);

    for (const facet of ["system", "browser", "reader", "task"]) {
      const bars = await tab.run(fills, `[data-facet=${facet}] .bar > *`);
      assert(bars.length > 0 && !bars.includes("none"), `the ${facet} chart lacks bars`);
    }
  }

  await tab.show({ media: "" });
  assert((await printedColors(tab)).includes(red.join()), "nothing is red on paper");
});
