#!/usr/bin/env node
// A page test can't take the focus from a window that's still showing, so this does, on the built
// site, by giving it to a frame.
import assert from "node:assert/strict";
import { withGame } from "./support/game.mjs";

await withGame(async ({ send, run, frame, heading, words, choose }) => {
  await send("Emulation.setFocusEmulationEnabled", { enabled: true });
  await choose("Monday");
  await choose("Start the song");
  await frame(250);
  assert.equal(await heading(), "Find the beat");

  await run(() => {
    document.body.appendChild(document.createElement("iframe")).contentWindow.focus();
  });
  await frame();
  assert(!(await run(() => document.hidden)));
  assert.equal(await heading(), "A sip of tea");
  assert.equal(
    await words(),
    "The song will go on from just where it stopped. Hold on to your count.",
  );

  await run(() => document.querySelector("#onward").focus());
  assert(await run(() => document.activeElement.id === "onward" && document.hasFocus()));
  for (let frames = 0; frames < 8; frames++) await frame(250);
  assert.equal(await heading(), "A sip of tea");
});
