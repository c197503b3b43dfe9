#!/usr/bin/env node
// Looks at the order in which the built site lays out the words of a name or a role.
import assert from "node:assert/strict";
import fs from "node:fs";
import { withPage } from "./support/page.mjs";

// Finds each place where the page has this text, and says which way it runs there. The text needs
// words of both directions, or it would look the same either way.
const directionsOf = (page, text) => page.run((text) => {
  const found = [], nodes = document.createTreeWalker(document.body, NodeFilter.SHOW_TEXT);
  while (nodes.nextNode()) {
    const node = nodes.currentNode, start = node.data.indexOf(text);
    if (start < 0 || !node.parentElement.checkVisibility()) continue;
    const [first, last] = [[0, text.indexOf(" ")], [text.lastIndexOf(" ") + 1, text.length]].map(([from, to]) => {
      const range = new Range();
      range.setStart(node, start + from);
      range.setEnd(node, start + to);
      return range.getBoundingClientRect().left;
    });
    found.push([first < last ? "ltr" : "rtl", node.parentElement.outerHTML]);
  }

  return found;
}, text);

async function expectRuns(page, direction, text, places) {
  const found = await directionsOf(page, text);
  assert.deepEqual(found.filter(([way]) => way !== direction), []);
  assert.equal(found.length, places, text);
}

const roles = [["rtl", "مراسلة BBC في القاهرة"], ["rtl", "מנכ״לית Intel ישראל"], ["ltr", "Editor of الأهرام online"]];
const names = ["ليلى حسن", "דנה לוי", "Ann Lee"];

await withPage(120, async (page) => {
  // The Wall then stays on a frame that shows the words.
  await page.send("Emulation.setEmulatedMedia", { features: [{ name: "prefers-reduced-motion", value: "reduce" }] });
  await page.paste(`Name,Role,Duration\n${roles.map(([, role], at) => `${names[at]},${role},5`).join("\n")}`);
  for (const [at, [direction, role]] of roles.entries()) {
    await page.use(`Caption ${at + 1}: ${names[at]}`);
    await expectRuns(page, direction, role, 2);

    // The role begins 36 pixels into its strip, and ends as far from the other end.
    const margins = await page.run(() => {
      const [text, strip] = ["2", "7"].map((id) => document.querySelector(`.result [data-layer='${id}'] > *`).getBoundingClientRect());
      return [text.left - strip.left, strip.right - text.right].map((it) => it * 68 / strip.height);
    });
    assert.ok(margins.every((it) => Math.abs(it - 36) < 3), `${margins}`);
  }

  await page.use("Ready 3");
  await page.use("Wall");
  for (const [direction, role] of roles) await expectRuns(page, direction, role, 1);

  await page.use("Export");
  await page.use("Download JSON");
  await page.until(() => page.downloads.length > 0);
  const { captions } = JSON.parse(fs.readFileSync(page.downloads.shift().file));
  assert.deepEqual(captions.map((it) => it.layers.slice(0, 2).map((layer) => layer.text)), roles.map(([, role], at) => [names[at], role]));
});
