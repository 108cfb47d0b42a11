#!/usr/bin/env node
// With forced colors, what the page points out has to be plain to see, in light and dark themes.
// A thing is measured by taking it away, and counting the pixels that change a lot.
import { luminanceIn, scale, withTab } from "./support/browser.mjs";

// WCAG's least contrast for text.
const contrast = 4.5;

const caseOf = text => ({ switches: parseInt([...text].reverse().map(it => +(it === "T")).join(""), 2) });

// A saved drill, with two cases on the bench.
function drillOn(rule, first, second) {
  const round = { rule, count: first.length, inherited: [], answers: [] };
  const bench = { first: caseOf(first), second: caseOf(second) };
  return { seed: 7, exercise: { system: "ignition", round, phase: "testing", focus: 0, bench } };
}

async function run(tab) {
  await tab.call(() => document.querySelector(".bench footer button").click());
  await tab.waitFor(".report strong");
}

// For each element that matches, the share of its box that it makes stand out. With `attribute` and
// `word`, it's only what that word in the attribute adds, and an outline counts too.
async function shares(tab, selector, attribute, word) {
  const before = luminanceIn(await tab.screenshot());
  const boxes = await tab.call((selector, attribute, word) => {
    const found = [...document.querySelectorAll(selector)].filter(it => it.checkVisibility());
    const boxes = found.map(it => ({ ...it.getBoundingClientRect().toJSON(), text: it.textContent }));
    const name = attribute ?? "style", values = found.map(it => it.getAttribute(name) ?? "");
    found.forEach((it, i) => it.setAttribute(name, word ? values[i].replace(word, "") : "visibility: hidden"));
    window.putBack = () => found.forEach((it, i) => it.setAttribute(name, values[i]));
    return boxes;
  }, selector, attribute, word);
  const after = luminanceIn(await tab.screenshot());
  await tab.call(() => window.putBack());

  const margin = word ? 4 : 1;
  return boxes.map(box => {
    let changed = 0;
    for (let y = Math.round((box.top - margin) * scale); y < (box.bottom + margin) * scale; y++) {
      for (let x = Math.round((box.left - margin) * scale); x < (box.right + margin) * scale; x++) {
        const ratio = (before(x, y) + 0.05) / (after(x, y) + 0.05);
        if (Math.max(ratio, 1 / ratio) >= contrast) changed++;
      }
    }

    return { text: box.text.trim(), share: changed / (box.width * box.height * scale * scale) };
  });
}

function expect(what, found, wanted) {
  if (found.join() === wanted.join()) return;
  console.error(`${what}: expected [${wanted}], but found [${found}]`);
  process.exitCode = 1;
}

const textsAbove = (least, found) => found.filter(it => it.share >= least).map(it => it.text);

// A disc fills 79% of its box.
const shapeOf = ({ share }) => share > 0.88 ? "square" : share > 0.6 ? "round" : "nothing";

async function checkMaskedMiss(tab, theme, media) {
  await tab.open(drillOn("(A and B) or not C", "TFF", "TTF"), media);
  await run(tab);
  const mask = await shares(tab, ".formula .masking", "class", "masking");
  expect(`${theme}, the mask`, textsAbove(0.05, mask), ["not C Heavy rain"]);
  for (const part of [".formula", ".switches"]) {
    const letters = await shares(tab, `${part} .culprit .letter`);
    expect(`${theme}, the culprit in ${part}`, textsAbove(0.5, letters), ["C"]);
  }

  const labels = await shares(tab, ".block text");
  expect(`${theme}, the labels`, textsAbove(0.05, labels), ["A", "B", "and", "C", "not", "or"]);
  expect(`${theme}, the nesting`, (await shares(tab, ".trap i")).map(shapeOf), ["round", "round", "square"]);
  expect(`${theme}, the key`, (await shares(tab, ".key i")).map(shapeOf), ["round", "square"]);
}

await withTab(async tab => {
  for (const theme of ["light", "dark"]) {
    const media = { "forced-colors": "active", "prefers-color-scheme": theme, "prefers-reduced-motion": "reduce" };
    await checkMaskedMiss(tab, theme, media);
  }
});
