#!/usr/bin/env node
// With forced colors, what the page points out has to be plain to see, in light and dark themes.
// A thing is measured by taking it away, and counting the pixels that change a lot.
import { luminanceIn, scale, withTab } from "./support/browser.mjs";

// WCAG's least contrast for text.
const contrast = 4.5;

const caseOf = text => ({ switches: parseInt([...text].reverse().map(it => +(it === "T")).join(""), 2) });

// A saved drill, with two cases on the bench.
function drillOn(rule, first, second) {
  const round = { rule, count: first.length, inherited: [], answers: [] };
  const bench = { first: caseOf(first), second: caseOf(second) };
  return { seed: 7, finished: [["idle", 1], ["taxi", 1]], exercise: { system: "ignition", round, phase: "testing", focus: 0, bench } };
}

async function run(tab) {
  await tab.call(() => document.querySelector(".bench footer button").click());
  await tab.waitFor(".report strong");
}

// For each element that matches, the area that it makes stand out, and what share of its box that
// is. With `attribute` and `word`, it's only what changes when that word is replaced by "false",
// and an outline counts too.
async function measure(tab, before, selector, attribute, word) {
  const boxes = await tab.call((selector, attribute, word) => {
    const found = [...document.querySelectorAll(selector)].filter(it => it.checkVisibility());
    const boxes = found.map(it => ({ ...it.getBoundingClientRect().toJSON(), text: it.textContent }));
    const name = attribute ?? "style", values = found.map(it => it.getAttribute(name) ?? "");
    found.forEach((it, i) => it.setAttribute(name, word ? values[i].replace(word, "false") : "visibility: hidden"));
    window.putBack = () => found.forEach((it, i) => it.setAttribute(name, values[i]));
    return boxes;
  }, selector, attribute, word);
  const after = luminanceIn(await tab.screenshot());
  await tab.call(() => window.putBack());

  const margin = word ? 4 : 1;
  return boxes.map(box => {
    let changed = 0;
    for (let y = Math.round((box.top - margin) * scale); y < (box.bottom + margin) * scale; y++) {
      for (let x = Math.round((box.left - margin) * scale); x < (box.right + margin) * scale; x++) {
        const ratio = (before(x, y) + 0.05) / (after(x, y) + 0.05);
        if (Math.max(ratio, 1 / ratio) >= contrast) changed++;
      }
    }

    const area = changed / (scale * scale);
    return { text: box.text.trim(), area, share: area / (box.width * box.height) };
  });
}

function expect(what, found, wanted) {
  if (found.join() === wanted.join()) return;
  console.error(`${what}: expected [${wanted}], but found [${found}]`);
  process.exitCode = 1;
}

const textsAbove = (least, found) => found.filter(it => it.share >= least).map(it => it.text);

// A disc fills 79% of its box.
const shapeOf = ({ share }) => share > 0.88 ? "square" : share > 0.6 ? "round" : "nothing";

async function checkMaskedMiss(tab, theme, media) {
  await tab.open(drillOn("(A and B) or not C", "TFF", "TTF"), media);
  await run(tab);
  const picture = luminanceIn(await tab.screenshot());
  const mask = await measure(tab, picture, ".formula .masking", "class", "masking");
  expect(`${theme}, the mask`, textsAbove(0.05, mask), ["not C Heavy rain"]);
  for (const part of [".formula", ".switches"]) {
    const letters = await measure(tab, picture, `${part} .culprit .letter`);
    expect(`${theme}, the culprit in ${part}`, textsAbove(0.5, letters), ["C"]);
  }

  const labels = await measure(tab, picture, ".block text");
  expect(`${theme}, the labels`, textsAbove(0.05, labels), ["A", "B", "and", "C", "not", "or"]);
  expect(`${theme}, the nesting`, (await measure(tab, picture, ".trap i")).map(shapeOf), ["round", "round", "square"]);
  expect(`${theme}, the key`, (await measure(tab, picture, ".key i")).map(shapeOf), ["round", "square"]);
}

// In the usual look, each of these classes points something out by its color.
const marks = ["culprit", "masking", "shut", "wire-holding", "wire-changed", "wire-arrived", "tested", "lit"];

// Whatever the page shows, every word in the diagram can be read, and every mark and dot be seen.
async function checkEverything(tab, where) {
  const picture = luminanceIn(await tab.screenshot());
  const faint = (least, found) => found.filter(it => !(it.area >= least)).map(it => `"${it.text}"`);
  expect(`${where}, faint words`, faint(5, await measure(tab, picture, ".schematic text")), []);
  expect(`${where}, faint dots and bars`, faint(60, await measure(tab, picture, "i, .stage:nth-child(-n+2) .track span")), []);
  expect(`${where}, faint stage`, faint(60, await measure(tab, picture, "[aria-current=step]", "aria-current", "step")), []);
  for (const mark of marks) {
    if (!await tab.call(it => document.querySelector(it) !== null, `.${mark}`)) continue;
    expect(`${where}, faint ${mark}`, faint(60, await measure(tab, picture, `.${mark}`, "class", mark)), []);
  }
}

// These have two masks, no mask to blame, a mask beyond a change that cancels out, and no miss.
const benches = [
  ["((A or B) and C) or not (D and E)", "FTTFT", "TTTFT"],
  ["A and (B or not (C and (D or A)))", "FFTT", "TFTT"],
  ["A or (B and not ((not C and D) or C))", "FFTT", "FFFT"],
  ["(A or B) and not C", "FFF", "TFF"],
];

await withTab(async tab => {
  for (const theme of ["light", "dark"]) {
    const media = { "forced-colors": "active", "prefers-color-scheme": theme, "prefers-reduced-motion": "reduce" };
    await checkMaskedMiss(tab, theme, media);
    for (const bench of benches) {
      await tab.open(drillOn(...bench), media);
      if (bench === benches[0]) await checkEverything(tab, `${theme}, before a run`);
      await run(tab);
      await checkEverything(tab, `${theme}, ${bench[0]}`);
    }
  }
});
