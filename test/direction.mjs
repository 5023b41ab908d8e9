#!/usr/bin/env node
// No name moves or reverses the words and numbers around it.
import assert from "node:assert/strict";
import { withTab } from "./lib/tab.mjs";

const header = "system,browser,reader,task,devices,tester,sign_ins,failures,build,fixed_in";

// Runs in the page. Reads each match from left to right, without spaces or what can't be seen.
function asDrawn(selector) {
  return [...document.querySelectorAll(selector)].map((element) => {
    const drawn = [], walker = document.createTreeWalker(element, NodeFilter.SHOW_TEXT);
    for (let node; (node = walker.nextNode()); ) {
      for (const { 0: character, index } of node.data.matchAll(/[^\s\p{Cc}\p{Cf}]/gu)) {
        const range = new Range();
        range.setStart(node, index);
        range.setEnd(node, index + character.length);
        const { left, right } = range.getBoundingClientRect();
        drawn.push({ character, middle: (left + right) / 2 });
      }
    }

    return drawn.sort((a, b) => a.middle - b.middle).map((it) => it.character).join("");
  });
}

await withTab(async (tab) => {
  await tab.click("button", "Open a file");
  await tab.chooseFile("counts.csv", `${header}\nWin\u202e,b,c,d,120,,,,,\nחלונות,b,c,d,150,,,,,`);
  const hebrewFromLeft = [..."חלונות"].reverse().join("");
  assert.deepEqual(
    await tab.run(asDrawn, ".band h3"),
    [`${hebrewFromLeft}150devices`, "Win120devices"],
  );
});
