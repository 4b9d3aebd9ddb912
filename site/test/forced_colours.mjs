#!/usr/bin/env node
// Reads the page back from the screen with forced colours on, in a light theme and a dark one.
import assert from "node:assert/strict";
import { withTab } from "./lib/browser.mjs";

// These are WCAG's least contrasts for words, and for a mark that shows a state.
const readable = 4.5;
const plain = 3;

const contrast = (one, other) => (Math.max(one, other) + 0.05) / (Math.min(one, other) + 0.05);

// A game on the morning of `today`. Pip has owned up on every turn but the given ones. There's a
// scrape a day, and three on 22 June.
function game(today, throws) {
  const choices = Array(today > 22 ? today + 1 : today - 1).fill("own_up");
  for (const [turn, thing, spot] of throws) choices[turn] = { throw: [thing, spot] };
  return { choices, today };
}

// In the page: each line of words that shows, with the darkest and lightest points along its middle.
function linesIn(selector) {
  const texts = document.createTreeWalker(document.querySelector(selector), NodeFilter.SHOW_TEXT);
  const lines = [];
  while (texts.nextNode()) {
    const [words, range] = [texts.currentNode.data.trim(), new Range()];
    range.selectNode(texts.currentNode);
    for (const { x, y, width, height } of words ? range.getClientRects() : []) {
      const middle = brightnessIn({ x: x + 0.1 * width, y: y + 0.3 * height, width: 0.8 * width, height: 0.4 * height });
      lines.push({ words, darkest: middle[0], lightest: middle.at(-1) });
    }
  }

  return lines;
}

// In the page: how bright most of each match is.
function groundsOf(selector) {
  return [...document.querySelectorAll(selector)]
    .map((element) => brightnessIn(element.getBoundingClientRect()))
    .map((pixels) => pixels[pixels.length >> 1]);
}

async function unreadable(tab, selector) {
  const lines = await tab.run(linesIn, selector);
  assert.notEqual(lines.length, 0);
  return lines.filter((it) => contrast(it.darkest, it.lightest) < readable).map((it) => `can't read "${it.words}"`);
}

async function unmarked(tab, group, chosen) {
  const [ground] = await tab.run(groundsOf, `${group}${chosen}`);
  const others = await tab.run(groundsOf, `${group}:not(${chosen})`);
  assert.ok(ground !== undefined && others.length > 0);
  return others.every((other) => contrast(ground, other) >= plain) ? [] : [`can't see which ${group} is chosen`];
}

const faults = [];
await withTab(async (tab) => {
  for (const theme of ["light", "dark"]) {
    const media = { "forced-colors": "active", "prefers-color-scheme": theme, "prefers-reduced-motion": "reduce" };
    await tab.open(game(7, [[0, "phone", "roses"]]), media);
    await tab.click("input[value=hat]");
    await tab.click("input[value=lawn]");
    await tab.photograph();
    const found = [
      ...(await unmarked(tab, ".things .option", ":has([value=hat])")),
      ...(await unmarked(tab, ".spots .option", ":has([value=lawn])")),
      ...(await unreadable(tab, ".arrivals mark")),
    ];
    faults.push(...found.map((fault) => `${theme}: ${fault}`));
  }
});

for (const fault of faults) console.error(fault);
process.exitCode = faults.length > 0 ? 1 : 0;
