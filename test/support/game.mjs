// Opens the game with the week won, and with a clock that the script moves by hand.
import { withTab } from "./chromium.mjs";

// Frames keep coming, but the time that they and the keys give moves only when `frame` moves it.
function prepare() {
  const nights = ["monday", "tuesday", "wednesday", "thursday", "friday", "saturday"];
  const shells = Object.fromEntries(nights.map(night => [night, 1]));
  localStorage.setItem("one-too-many-singing", JSON.stringify({ shells, is_muted: true }));

  const requestFrame = requestAnimationFrame;
  window.now = 0;
  window.requestAnimationFrame = draw => requestFrame(() => draw(now));
  Object.defineProperty(Event.prototype, "timeStamp", { get: () => now });
  window.frame = step => new Promise(done => {
    now += step;
    requestFrame(() => setTimeout(done));
  });
}

// `play` is given the tab, along with ways to read the page and press its buttons.
export const withGame = play => withTab(prepare, tab => {
  const { run } = tab;
  const frame = (step = 0) => run(step => frame(step), step);
  const text = selector => run(it => document.querySelector(it)?.textContent, selector);
  const heading = () => text(".story h2");
  const words = () => text(".story p");

  async function choose(label) {
    await run(label => {
      const buttons = [...document.querySelectorAll("button")];
      buttons.find(it => (it.ariaLabel ?? it.textContent).startsWith(label)).click();
    }, label);
    await frame();
  }

  return play({ ...tab, frame, text, heading, words, choose });
});
