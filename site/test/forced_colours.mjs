#!/usr/bin/env node
// Reads the page back from the screen with forced colours on, in a light theme and a dark one.
import assert from "node:assert/strict";
import { withTab } from "./lib/browser.mjs";

// These are WCAG's least contrasts for words, and for a mark that shows a state.
const readable = 4.5;
const plain = 3;

// How bright the comic's ink is.
const ink = 0.017;

const contrast = (one, other) => (Math.max(one, other) + 0.05) / (Math.min(one, other) + 0.05);

// A game on the morning of `today`. Pip has owned up on every turn but the given ones. There's a
// scrape a day, and three on 22 June.
function game(today, throws) {
  const choices = Array(today > 22 ? today + 1 : today - 1).fill("own_up");
  for (const [turn, thing, spot] of throws) choices[turn] = { throw: [thing, spot] };
  return { choices, today };
}

// In the page: each line of words, with the darkest and lightest points along its middle. An open
// dialog is meant to dim the rest.
function linesShown() {
  const texts = document.createTreeWalker(document.querySelector("dialog[open]") ?? document.body, NodeFilter.SHOW_TEXT);
  const lines = [];
  while (texts.nextNode()) {
    const [words, range] = [texts.currentNode.data.trim(), new Range()];
    range.selectNode(texts.currentNode);
    for (const { x, y, width, height } of words ? range.getClientRects() : []) {
      const middle = brightnessIn({ x: x + 0.1 * width, y: y + 0.3 * height, width: 0.8 * width, height: 0.4 * height });
      lines.push({ words, darkest: middle[0], lightest: middle.at(-1) });
    }
  }

  return lines;
}

// In the page: how bright most of each match is.
function groundsOf(selector) {
  return [...document.querySelectorAll(selector)]
    .map((element) => brightnessIn(element.getBoundingClientRect()))
    .map((pixels) => pixels[pixels.length >> 1]);
}

async function unreadable(tab) {
  const lines = await tab.run(linesShown);
  assert.notEqual(lines.length, 0);
  return lines.filter((it) => contrast(it.darkest, it.lightest) < readable).map((it) => `can't read "${it.words}"`);
}

async function unmarked(tab, group, chosen) {
  const [ground] = await tab.run(groundsOf, `${group}${chosen}`);
  const others = await tab.run(groundsOf, `${group}:not(${chosen})`);
  assert.ok(ground !== undefined && others.length > 0);
  return others.every((other) => contrast(ground, other) >= plain) ? [] : [`can't see which ${group} is chosen`];
}

// In the page: how bright each icon is in a corner that's never drawn on.
function iconCorners() {
  return [...document.querySelectorAll(".thing-icon, .face-icon")]
    .map((icon) => icon.getBoundingClientRect())
    .map(({ x, y }) => brightnessIn({ x: x + 1, y: y + 1, width: 1, height: 1 })[0]);
}

async function inkless(tab) {
  const corners = await tab.run(iconCorners);
  return corners.every((corner) => contrast(corner, ink) >= plain) ? [] : ["can't see an icon's ink"];
}

const day = [".archive button", "[aria-current=page]"];
const thing = [".things .option", ":has(:checked)"];
const spot = [".spots .option", ":has(:checked)"];

// Between them, these have every part of the page. Each must show what's in `has`, and mark what's
// `chosen`.
const screens = [
  {
    name: "the hat and the lawn",
    save: game(7, [[0, "phone", "roses"]]),
    clicks: ["input[value=hat]", "input[value=lawn]"],
    has: [".arrivals mark", "[value=hat]:checked", "[value=lawn]:checked"],
    chosen: [day, thing, spot],
  },
  {
    name: "a greyed card, a warning and an offer",
    save: game(26, [[1, "gnome", "roses"], [2, "frog", "lawn"], [20, "hat", "pond"], [22, "speech", "roses"]]),
    has: [".option :disabled", ".option strong", ".offer", ".actions a", ".primary:disabled", ".owing", ".grudge"],
    chosen: [day, thing],
  },
  {
    name: "a settled scrape, under an empty sky",
    save: game(3, []),
    clicks: [".chooser .actions button"],
    has: ["#take-back", "#onward", ".aside", ".arrivals > p"],
    chosen: [day],
  },
  {
    name: "an old strip",
    save: game(10, [[1, "gnome", "roses"], [2, "frog", "lawn"]]),
    clicks: [".archive .lucky"],
    has: [".lucky[aria-current=page]", ".archive .disaster"],
    chosen: [day],
  },
  { name: "the Gazette", save: game(30, []), has: [".gazette", ".dateline :disabled"], chosen: [day] },
  { name: "playing again", save: game(30, []), clicks: [".gazette button"], has: ["dialog[open]"] },
];

async function faultsOn(tab, { save, clicks = [], has, chosen = [] }, theme) {
  await tab.open(save, { "forced-colors": "active", "prefers-color-scheme": theme, "prefers-reduced-motion": "reduce" });
  for (const target of clicks) await tab.click(target);
  for (const part of has) await tab.waitFor(part);

  // A focus ring mustn't pass for a mark.
  await tab.run(() => document.activeElement.blur());
  await tab.photograph();
  const faults = await unreadable(tab);
  for (const [group, state] of chosen) faults.push(...(await unmarked(tab, group, state)));
  return chosen.length > 0 ? [...faults, ...(await inkless(tab))] : faults;
}

await withTab(async (tab) => {
  for (const theme of ["light", "dark"]) {
    for (const screen of screens) {
      const faults = await faultsOn(tab, screen, theme);
      if (faults.length === 0) continue;
      console.error(`${screen.name}, ${theme}: ${faults.join(", ")}`);
      process.exitCode = 1;
    }
  }
});
