#!/usr/bin/env node
// The evidence keeps its colors when it's printed without backgrounds, and in forced colors.
import assert from "node:assert/strict";
import { inflateSync } from "node:zlib";
import { withTab } from "./lib/tab.mjs";

const displays = [{ media: "print" }, { forcedColors: "active" }];
const red = [189, 51, 43];

// Runs in the page. Gives each match's fill, or none if it's clear or a printer would leave it out.
function fills(selector) {
  return [...document.querySelectorAll(selector)].map((element) => {
    const { backgroundColor, backgroundImage, printColorAdjust } = getComputedStyle(element);
    if (matchMedia("print").matches && printColorAdjust !== "exact") return "none";
    if (backgroundImage !== "none") return backgroundImage;
    return backgroundColor.endsWith(", 0)") ? "none" : backgroundColor;
  });
}

// Runs in the page. A mark is anything whose fill says something: it has no words of its own, or
// is a tile, a pin or a standing.
function tagMarks() {
  for (const element of document.querySelectorAll(":is(main, dialog) :is(span, button, div)")) {
    const { backgroundColor, backgroundImage } = getComputedStyle(element);
    const isFilled = backgroundImage !== "none" || !backgroundColor.endsWith(", 0)");
    const isWordless = element.textContent === "" && !element.matches("button");
    const isMark = isFilled && (isWordless || element.matches("[data-standing], .pin"));
    element.toggleAttribute("data-mark", isMark && element.checkVisibility());
  }
}

// Runs in the page. Gives the words on or beside marks that have less than WCAG's contrast with
// what's behind them. Rows that the selection fades are meant to be faint.
function faintWords() {
  const canvas = new OffscreenCanvas(1, 1).getContext("2d", { willReadFrequently: true });
  const luminance = (layers) => {
    for (const color of layers) {
      canvas.fillStyle = color;
      canvas.fillRect(0, 0, 1, 1);
    }

    const [r, g, b] = [...canvas.getImageData(0, 0, 1, 1).data]
      .map((it) => (it <= 10 ? it / 255 / 12.92 : ((it / 255 + 0.055) / 1.055) ** 2.4));
    return 0.2126 * r + 0.7152 * g + 0.0722 * b + 0.05;
  };

  const behind = (element) => {
    if (!element) return ["white"];
    const { backgroundColor, backgroundImage, printColorAdjust } = getComputedStyle(element);
    const isDropped = matchMedia("print").matches && printColorAdjust !== "exact";
    const fill = backgroundImage.match(/rgb\(.*?\)/)?.[0] ?? backgroundColor;
    return [...behind(element.parentElement), isDropped ? "transparent" : fill];
  };

  const places = ":is([data-mark], .chart-row, .spot, .legend, .key, .rate)";
  return [...document.querySelectorAll(`${places}, ${places} *`)]
    .filter((it) => it.children.length === 0 && it.textContent && !it.closest(".faded"))
    .filter((it) => {
      const [ink, ground] = [luminance([getComputedStyle(it).color]), luminance(behind(it))];
      return Math.max(ink / ground, ground / ink) < 4.5;
    })
    .map((it) => it.textContent);
}

// A printout is always light, but forced colors can be dark.
async function expectMarksKept(tab) {
  for (const display of [...displays, { forcedColors: "active", scheme: "dark" }]) {
    await tab.show({ scheme: display.scheme });
    await tab.run(tagMarks);
    const usual = await tab.run(fills, "[data-mark]");
    assert(usual.length > 50 && !usual.includes("none"));

    await tab.show(display);
    const shown = await tab.run(fills, "[data-mark]");
    const where = JSON.stringify(display);
    const lost = usual.filter((fill, at) => shown[at] !== fill).length;
    assert.equal(lost, 0, `${lost} of ${usual.length} marks change in ${where}`);
    const faint = await tab.run(faintWords);
    assert.equal(faint.length, 0, `these are too faint in ${where}: ${faint.join(" | ")}`);
  }
}

// The colors that a real printout fills its rectangles with.
async function printedColors(tab) {
  const { data } = await tab.send("Page.printToPDF", { printBackground: false });
  const file = Buffer.from(data, "base64").toString("latin1");
  const streams = file.split(/FlateDecode\s+\/Length \d+>> stream\n/).slice(1);
  const drawing = streams.map((it) => inflateSync(Buffer.from(it, "latin1")).toString()).join("");
  return [...drawing.matchAll(/([\d.]+) ([\d.]+) ([\d.]+) rg\n(?:.* gs\n)?.* re\nf\n/g)]
    .map((match) => match.slice(1).map((part) => Math.round(part * 255)).join());
}

await withTab(async (tab) => {
  await tab.click("button", "Run this wave");
  for (const display of displays) {
    await tab.show(display);
    const failing = ".tile[aria-label^='Windows 10 · Chrome · USB reader · Shared counter']";
    assert.deepEqual(await tab.run(fills, failing), [`rgb(${red.join(", ")})`]);

    const unknown = await tab.run(fills, ".tile[data-standing=unknown]");
    assert.equal(unknown.filter((it) => it.startsWith("repeating-linear-gradient")).length, 16);

    for (const facet of ["system", "browser", "reader", "task"]) {
      const bars = await tab.run(fills, `[data-facet=${facet}] .bar > *`);
      assert(bars.length > 0 && !bars.includes("none"), `the ${facet} chart lacks bars`);
    }
  }

  for (const scheme of ["light", "dark"]) {
    await tab.show({ media: "", scheme });
    assert((await printedColors(tab)).includes(red.join()), "nothing is red on paper");
  }

  await expectMarksKept(tab);
  await tab.click(".spot");
  await expectMarksKept(tab);
  await tab.click(".tile[data-standing=failing]");
  await expectMarksKept(tab);
});
