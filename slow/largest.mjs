#!/usr/bin/env node
// Downloads the example, and then the largest jobs that are allowed. It takes about a quarter of an
// hour. Run it as `stet build && SITE=site/tmp/site slow/largest.mjs`.
import assert from "node:assert/strict";
import { decode, pathsOf, withPage } from "../test/support/page.mjs";

// Returns the job's ZIPs, and checks that the page went on drawing meanwhile.
async function download(page, count) {
  await page.use("Export");
  await page.run(() => {
    let last = performance.now();
    window.longestGap = 0;
    requestAnimationFrame(function tick(now) {
      [window.longestGap, last] = [Math.max(window.longestGap, now - last), now];
      if (document.querySelector("dialog")) requestAnimationFrame(tick);
    });
  });

  const began = Date.now();
  await page.use("Download pictures");
  await page.until(() => page.downloads.length === count);
  const seconds = (Date.now() - began) / 1000, gap = Math.round(await page.run(() => window.longestGap));
  await page.use("Close");
  const zips = [];
  while (zips.length < count) zips.push(await page.nextZip());
  const megabytes = zips.map((zip) => Math.round(zip.bytes / 1e6)).join(" + ");
  console.log(`${zips.flatMap((zip) => zip.paths).length} files, ${megabytes} MB, ${seconds} s, longest pause ${gap} ms`);
  assert.ok(gap < 1000);
  return zips;
}

await withPage(900, async (page) => {
  await page.use("Export");
  await page.use("Download pictures");
  await page.until(() => page.run(() => document.querySelector("progress").value > 200));
  await page.use("Cancel download");
  await page.use("Close");
  const [zip] = await download(page, 1);
  const folders = new Set(zip.paths.map((it) => it.split("/")[0]));
  assert.deepEqual([zip.paths.length, folders.size, page.downloads.length], [4780, 36, 0]);
  assert.ok(zip.paths.every((it) => it.endsWith(".png") && !it.startsWith("004")));
});

await withPage(1800, async (page) => {
  const two = (number) => String(number).padStart(2, "0");
  const lines = Array.from({ length: 160 }, (_, at) => `Guest ${at},Cook,${two(at >> 3)}:${two(at % 8)}:00:00,5`);
  await page.paste(`Name,Role,In,Duration\n${lines.join("\n")}`);
  const zips = await download(page, 4);
  assert.deepEqual(
    zips.flatMap((zip) => zip.paths.filter((it) => it !== "captions.edl")),
    lines.flatMap((_, at) => pathsOf(`${String(at + 1).padStart(3, "0")}_Guest_${at}`, 125)),
  );
  for (const zip of zips) assert.equal(zip.read("captions.edl").toString().match(/^\d{3} /gm).length, 160);
});

await withPage(1800, async (page) => {
  await page.use("Template");
  await page.use("Frame rate", "fps_60");
  await page.paste("Ann Lee,Cook,20000f");
  const [zip] = await download(page, 1);
  assert.deepEqual(zip.paths, pathsOf("001_Ann_Lee", 20_000));
  assert.deepEqual(decode(zip.read(zip.paths[19_900])).at(170, 840), [255, 255, 255, 255]);
});
