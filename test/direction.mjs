#!/usr/bin/env node
// No name moves or reverses the words and numbers around it.
import assert from "node:assert/strict";
import { countsHeader, withTab } from "./lib/tab.mjs";

// These have no Latin letters or digits, so a name's characters can be told from the page's own.
const names = [
  "חל", "عر", "𞤀𞤁", "٣٤", "ωח", "ω\u200f", "ω\u061c", "ω\u202b", "ω\u202e", "\u202eωψ", "ω\u2067",
  "ח\u2066", "ח\u2068", "ω\u2069ח", "\u2069ω\u202e", "ω\u2029ח", "ω\u0085ח", "ω\u001cח",
  `ω${"\u202b".repeat(130)}\u2067ח`,
];

// Runs in the page. Gives each line of text in the matches, as the place of each character that
// can be seen, in the order that they're stored. Tooltips are drawn as paragraphs.
function lines(selector) {
  const tips = document.body.appendChild(document.createElement("div"));
  for (const element of document.querySelectorAll("[data-tip]")) {
    tips.appendChild(document.createElement("p")).textContent = element.dataset.tip;
  }

  const found = [];
  let last;
  for (const element of document.querySelectorAll(selector)) {
    const walker = document.createTreeWalker(element, NodeFilter.SHOW_TEXT);
    for (let node; (node = walker.nextNode()); ) {
      let block = node.parentElement;
      while (getComputedStyle(block).display === "inline") block = block.parentElement;
      for (const { 0: character, index } of node.data.matchAll(/[^\s\p{Cc}\p{Cf}]/gu)) {
        const range = new Range();
        range.setStart(node, index);
        range.setEnd(node, index + character.length);
        const { left, right, top, bottom } = range.getBoundingClientRect();
        if (left === right) continue;
        if (block !== last?.block || (top + bottom) / 2 > last.bottom) found.push([]);
        found.at(-1).push({ character, middle: (left + right) / 2 });
        last = { block, bottom };
      }
    }
  }

  tips.remove();
  return found;
}

const text = (line) => line.map((it) => it.character).join("");
const asDrawn = (line) => text(line.toSorted((a, b) => a.middle - b.middle));

// Each line has to be drawn in the order that it's stored, apart from the inside of each name.
async function expectWordsInOrder(tab, name) {
  const outline = (words) => words.replace(/[^ -~·≤–…]+/gu, (it) => "□".repeat(it.length));
  const moved = (await tab.run(lines, "body"))
    .filter((line) => outline(asDrawn(line)) !== outline(text(line)))
    .map((line) => `${outline(text(line))} as ${outline(asDrawn(line))}`);
  assert.deepEqual([...new Set(moved)], [], `${escape(name)} moves the words beside it`);
}

async function openCounts(tab, name, rows) {
  await tab.click("button", "Open a file");
  await tab.chooseFile(name, [countsHeader, ...rows].join("\n"));
}

await withTab(async (tab) => {
  await openCounts(tab, "counts.csv", ["Win\u202e,b,c,d,120,,,,,", "חלונות,b,c,d,150,,,,,"]);
  const hebrewFromLeft = [..."חלונות"].reverse().join("");
  assert.deepEqual(
    (await tab.run(lines, ".band h3")).map(asDrawn),
    [`${hebrewFromLeft}150devices`, "Win120devices"],
  );

  // Each name is every kind of name at once, and is taken to each place that shows one.
  for (const a of names) {
    const b = a + a;
    const [failing, passing, untested] = [[a, a], [b, b], [a, b]].map((it) => [...it, a, a].join());
    await openCounts(tab, a, [
      `${failing},40,,,,,`, `${passing},30,,,,,`, `${untested},20,,,,,`, `${passing},,${b + b},1,0,,`,
      ...[1, 2, 3, 5, 6, 7].map((copies) => `${failing},,${a.repeat(copies)},1,1,,`),
    ]);
    await tab.click(".spot");
    await tab.click("[data-facet=system] .chart-row[aria-pressed=false]");
    await tab.click(".tile[data-standing=failing]");
    await expectWordsInOrder(tab, a);

    await tab.click("button", "Mark as fixed");
    await expectWordsInOrder(tab, a);
    await tab.click("dialog [aria-label=Close]");

    await tab.click("button", "Add results");
    await tab.chooseFile(a, `${countsHeader}\n${b},${a},${a},${a},,${a},1,0,2,`);
    await expectWordsInOrder(tab, a);
    await tab.chooseFile(a, `${countsHeader}\n${failing},,${a},1,0,2,`);
    await tab.waitFor("body:not(:has(dialog))");
    await expectWordsInOrder(tab, a);

    await openCounts(tab, a, []);
    await expectWordsInOrder(tab, a);
    await tab.click("dialog button", "Close");
  }
});
