#!/usr/bin/env node
// Looks at the order in which the built site lays out the words of a name or a role.
import assert from "node:assert/strict";
import fs from "node:fs";
import { withPage } from "./support/page.mjs";

// Finds each place where the page has this text, and says which way it runs there. The text needs
// words of both directions, or it would look the same either way.
const directionsOf = (page, text) => page.run((text) => {
  const found = [], nodes = document.createTreeWalker(document.body, NodeFilter.SHOW_TEXT);
  while (nodes.nextNode()) {
    const node = nodes.currentNode, start = node.data.indexOf(text);
    if (start < 0 || !node.parentElement.checkVisibility()) continue;
    const [first, last] = [[0, text.indexOf(" ")], [text.lastIndexOf(" ") + 1, text.length]].map(([from, to]) => {
      const range = new Range();
      range.setStart(node, start + from);
      range.setEnd(node, start + to);
      return range.getBoundingClientRect().left;
    });
    found.push([first < last ? "ltr" : "rtl", node.parentElement.outerHTML]);
  }

  // The browser doesn't tell where a field's words are.
  for (const field of document.querySelectorAll("input")) {
    if (field.value === text) found.push([getComputedStyle(field).direction, field.outerHTML]);
  }

  return found;
}, text);

async function expectRuns(page, direction, text, places) {
  const found = await directionsOf(page, text);
  assert.deepEqual(found.filter(([way]) => way !== direction), []);
  assert.equal(found.length, places, found.join("\n"));
}

const roles = [["rtl", "مراسلة BBC في القاهرة"], ["rtl", "מנכ״לית Intel ישראל"], ["ltr", "Editor of الأهرام online"]];
const names = ["ليلى حسن", "דנה לוי", "Ann Lee"];

// What comes before the first letter doesn't count, and nor does what most of the text is in. These
// are short enough to stay on one line of a table.
const texts = [
  ...["ليلى", "דנה", "ދިވެހި", "24ساعة", "«ليلى»", "🎤דנה", "\u200eليلى"].map((word) => ["rtl", `${word} Reuters`]),
  ...["BBC", "李", "Ольга", "«BBC»", "؟BBC"].map((word) => ["ltr", `${word} مراسلة`]),
  ["ltr", "24 - 7"],
];

// Makes the text every name and role, and looks for it on each screen. The captions are too short,
// and in each other's way, so that Check's sentences name them too.
async function lookEverywhere(page, direction, text) {
  await page.use("Design");
  for (const field of ["Try a name", "and a role"]) await page.use(field, text);
  await expectRuns(page, direction, text, 4);
  await page.use("Paste list");
  await page.use("List", `Name,Role,In,Duration\n${`${text},${text},01:00:00:00,2\n`.repeat(2)}${text},${text},,61`);
  await expectRuns(page, direction, text, 4 + 6);
  await page.use("Replace the list");
  await page.use("Search", text);
  await expectRuns(page, direction, text, 15);
  await page.use("Wall");
  await page.use("Playhead", 20);
  await page.use("Export");
  await expectRuns(page, direction, text, 9 + 3);
  await page.use("Close");
}

await withPage(120, async (page) => {
  // The Wall then stays on a frame that shows the words.
  await page.send("Emulation.setEmulatedMedia", { features: [{ name: "prefers-reduced-motion", value: "reduce" }] });
  await page.paste(`Name,Role,Duration\n${roles.map(([, role], at) => `${names[at]},${role},5`).join("\n")}`);
  for (const [at, [direction, role]] of roles.entries()) {
    await page.use(`Caption ${at + 1}: ${names[at]}`);
    await expectRuns(page, direction, role, 3);

    // The role begins 36 pixels into its strip, and ends as far from the other end.
    const margins = await page.run(() => {
      const [text, strip] = ["2", "7"].map((id) => document.querySelector(`.result [data-layer='${id}'] > *`).getBoundingClientRect());
      return [text.left - strip.left, strip.right - text.right].map((it) => it * 68 / strip.height);
    });
    assert.ok(margins.every((it) => Math.abs(it - 36) < 3), `${margins}`);
  }

  await page.use("Wall");
  for (const [direction, role] of roles) await expectRuns(page, direction, role, 1);

  await page.use("Export");
  await page.use("Download JSON");
  await page.until(() => page.downloads.length > 0);
  const { captions } = JSON.parse(fs.readFileSync(page.downloads.shift().file));
  assert.deepEqual(captions.map((it) => it.layers.slice(0, 2).map((layer) => layer.text)), roles.map(([, role], at) => [names[at], role]));
  await page.use("Close");

  for (const [direction, text] of texts) await lookEverywhere(page, direction, text);

  // The paste box can't scroll to the left, so a long line that runs that way has to wrap.
  await page.use("Paste list");
  await page.use("List", `Name,Role\n${names[0]},${roles[0][1].repeat(60)}`);
  assert.ok(await page.run(() => {
    const box = document.querySelector("textarea");
    return getComputedStyle(box).unicodeBidi === "plaintext" && box.scrollHeight > box.clientHeight;
  }));
});
