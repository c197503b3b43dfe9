#!/usr/bin/env node
// Downloads real pictures from the built site, and compares them with what Check shows.
import assert from "node:assert/strict";
import { decode, pathsOf, withPage } from "./support/page.mjs";

const gray = 128;

// Takes a screenshot of Check's own drawing, at full size and on plain gray.
async function shownAt(page, frame) {
  await page.use("Playhead", frame);
  await page.run((gray) => {
    const svg = document.querySelector(".result > svg");
    svg.style.cssText = `position: fixed; inset: 0; z-index: 99; width: 1920px; height: 1080px;
      max-width: none; border-radius: 0; background: rgb(${gray} ${gray} ${gray})`;
    for (const it of document.querySelectorAll(".result image, .result .safe-area, .toasts")) it.style.visibility = "hidden";
  }, gray);
  return decode(Buffer.from((await page.send("Page.captureScreenshot", { optimizeForSpeed: true })).data, "base64"));
}

// Counts the pixels that differ by over `allowed` levels, once the picture is laid on the gray.
function differences(picture, shown, allowed) {
  let count = 0;
  for (let pixel = 0; pixel < 1920 * 1080; pixel++) {
    const alpha = picture.samples[pixel * 4 + 3] / 255;
    for (let channel = 0; channel < 3; channel++) {
      const laid = picture.samples[pixel * 4 + channel] * alpha + gray * (1 - alpha);
      if (Math.abs(laid - shown.samples[pixel * shown.channels + channel]) > allowed) { count++; break; }
    }
  }

  return count;
}

async function compare(page, zip, paths, frames) {
  for (const frame of frames) {
    const picture = decode(zip.read(paths[frame])), shown = await shownAt(page, frame);

    // A canvas and an SVG smooth a curved edge a little differently.
    assert.ok(differences(picture, shown, 3) <= 150, paths[frame]);
    assert.equal(differences(picture, shown, 48), 0, paths[frame]);
  }
}

await withPage(300, async (page) => {
  await page.paste("Name,Role,In,Out\nBo Yang,Vet,10:01:15:00,10:01:19:12\nAnn Lee,Cook,10:01:10:00,10:01:15:00");
  await page.use("Export");
  await page.use("Download pictures");
  await page.use("Close");
  let zip = await page.nextZip();
  const ann = pathsOf("002_Ann_Lee", 125);
  assert.deepEqual(zip.paths, [...pathsOf("001_Bo_Yang", 112), ...ann, "captions.edl"]);
  assert.match(zip.read("captions.edl").toString(), /^TITLE: Captions\nFCM: NON-DROP FRAME\n\n001  AX /);
  assert.ok(decode(zip.read(ann[0])).samples.every((it) => it === 0));
  const middle = decode(zip.read(ann[60]));
  assert.deepEqual([middle.at(170, 840), middle.at(170, 932)], [[255, 255, 255, 255], [0x10, 0x1c, 0x3a, 255]]);
  assert.equal(middle.at(960, 200)[3], 0);
  await page.use("Caption 2: Ann Lee");
  await compare(page, zip, ann, [8, 15, 40, 72, 105, 114]);

  // test/direction.mjs makes sure that Check has these words in order.
  for (const role of ["مراسلة BBC في القاهرة", "מנכ״לית Intel ישראל", "Editor of الأهرام online"]) {
    await page.use("Role", role);
    await page.use("Download this caption's pictures");
    await compare(page, await page.nextZip(), ann, [60]);
  }

  // Documentary fades its words, and Podcast wipes them, and turns and scales rounded boxes.
  await page.use("Presets");
  await page.use("Documentary");
  await page.use("Role", "مديرة الأبحاث 李");
  await page.use("Download this caption's pictures");
  zip = await page.nextZip();
  assert.ok(Math.abs(decode(zip.read(ann[60])).at(960, 775)[3] - 158) <= 1);
  await compare(page, zip, ann, [10, 17, 60, 114]);

  await page.use("Presets");
  await page.use("Podcast");
  await page.use("Name", "AVA Ó Briain");
  await page.use("Download this caption's pictures");

  // The job goes on in a tab that's hidden, and not at a picture a second.
  const { targetId } = await page.send("Target.createTarget", { url: "about:blank" });
  await page.until(() => page.run(() => document.hidden));
  const hiddenAt = Date.now();
  zip = await page.nextZip();
  assert.ok(Date.now() - hiddenAt < 60_000);
  await page.send("Target.closeTarget", { targetId });
  assert.deepEqual(zip.paths, [...pathsOf("002_AVA_Ó_Briain", 125), "captions.edl"]);
  await compare(page, zip, zip.paths, [3, 12, 50, 113, 118]);
});
