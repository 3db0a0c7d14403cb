#!/usr/bin/env node
// A page test can't restart the browser's graphics, so this does, on the built site. The page's
// clock stands still meanwhile, so the picture has to come back the same to the last pixel.
import assert from "node:assert/strict";
import { setTimeout as sleep } from "node:timers/promises";
import { withGame } from "./support/game.mjs";

await withGame(async ({ browser, send, run, load, frame, text, heading, words, choose }) => {
  async function press(...codes) {
    for (const code of codes) {
      for (const type of ["keyDown", "keyUp"]) {
        await send("Input.dispatchKeyEvent", { type, code, key: code });
      }
    }
  }

  async function playUntil(isDone) {
    for (let frames = 0; !(await isDone()); frames++) {
      assert(frames < 200, `the song is stuck at "${await heading()}"`);
      await frame(250);
    }
  }

  async function nextBeat() {
    await playUntil(async () => !(await text(".due")));
    await playUntil(() => text(".due"));
  }

  // Thumps up a print, counts back as Eilidh says on a Monday, and waits for the paint to dry.
  async function nameStranger() {
    let told;
    while (!(told = (await words()).match(/under (\w+)’s hands after (\d+)/))) {
      await nextBeat();
      await press("KeyS", "ArrowDown");
    }

    const seat = ((told[1] === "Calum" ? 4 : 0) + 16 - Number(told[2])) % 8;
    await press(...Array(seat).fill("KeyD"), ...Array(seat + 4).fill("ArrowRight"));
    await press("KeyW", "ArrowUp");
    await frame(6000);
    assert.match(await heading(), /^That isn’t/);
  }

  // This leaves out the edge, since the browser doesn't always round the corners alike.
  async function picture() {
    await frame();
    const clip = await run(() => {
      const { x, y, width, height } = document.querySelector("canvas").getBoundingClientRect();
      return { x: x + 6, y: y + 6, width: width - 12, height: height - 12, scale: 1 };
    });
    return (await send("Page.captureScreenshot", { clip })).data;
  }

  async function restartGraphics() {
    await run(() => {
      const canvas = document.querySelector("canvas");
      window.restored = new Promise(done => canvas.addEventListener("contextrestored", done));
    });
    await browser("Browser.crashGpuProcess");
    await run(() => restored.then(() => {}));
  }

  // Chromium puts a hidden tab's canvases to sleep, and then tells it nothing of a restart.
  async function restartWhileHidden() {
    const { targetId } = await browser("Target.createTarget", { url: "about:blank" });
    await sleep(3000);
    assert(await run(() => document.hidden));
    await browser("Browser.crashGpuProcess");
    await sleep(1000);
    await browser("Target.closeTarget", { targetId });
    await send("Page.bringToFront");

    // If they were still awake, the restart only begins now.
    await sleep(1000);
    while (await run(() => document.querySelector("canvas").getContext("2d").isContextLost())) {
      await frame();
    }
  }

  // It has to be back by the first frame that the browser can draw.
  async function expectToOutlast(upset, scene) {
    const [before, story] = [await picture(), await text(".story")];
    await upset();
    assert((await picture()) === before, `${scene} didn't come back as it was`);
    assert.equal(await text(".story"), story);
  }

  await expectToOutlast(restartGraphics, "The cover");

  await choose("Monday");
  await choose("Start the song");
  await nextBeat();
  await expectToOutlast(restartGraphics, "A song that's going on");
  for (let beat = 0; beat < 5; beat++) await nextBeat();
  await press("KeyS", "ArrowDown");
  assert.equal(await heading(), "Verse 1 of 4");
  await choose("Pause");
  await expectToOutlast(restartGraphics, "Monday, paused after one pass,");
  await choose("Carry on");
  await nameStranger();
  await expectToOutlast(restartGraphics, "The sea");
  await expectToOutlast(restartWhileHidden, "In a hidden tab, the sea");
  await choose("Finish the cloth together");
  await playUntil(async () => (await heading()) === "The cloth is done");

  await choose("Monday");
  await choose("Spring tide");
  await choose("Start the song");
  await nameStranger();
  await choose("Make room and carry on");
  await choose("Pause");
  for (const time of ["first", "second"]) {
    await frame(10_000);
    await expectToOutlast(restartGraphics, `The ${time} time, a tide with a visitor`);
  }

  // Sunday hasn't been drawn until now, so it's compared with a fresh page's.
  await choose("Sunday");
  const [sunday, time] = [await picture(), await run(() => now)];
  await load();
  await frame(time);
  await choose("Sunday");
  assert((await picture()) === sunday, "Sunday wasn't whole after a restart");
  await expectToOutlast(restartGraphics, "Sunday");
});
