#!/usr/bin/env node
// Looks at the page's pixels with forced colors on, as a Windows contrast theme has them.
import assert from "node:assert/strict";
import { setTimeout as sleep } from "node:timers/promises";
import { withTab } from "./support/chromium.mjs";

const halfYear = "Month|Sales / Jan 2026|120 / Feb 2026|135 / Mar 2026|128 / Apr 2026|150 / May 2026|158 / Jun 2026|60";

// The pause lets the page draw, and keeps two presses from being taken for a double one.
async function press(tab, label) {
  await tab.run((label) => {
    const buttons = [...document.querySelectorAll("button")];
    buttons.find((button) => (button.ariaLabel ?? button.textContent) === label).click();
  }, label);
  await sleep(700);
}

async function setColors(tab, scheme, forced) {
  await tab.send("Emulation.setEmulatedMedia", {
    features: [
      { name: "prefers-color-scheme", value: scheme },
      { name: "forced-colors", value: forced },
      { name: "prefers-reduced-motion", value: "reduce" },
    ],
  });
  await sleep(700);
}

// For each box, WCAG's contrast between its lightest pixel and its darkest. It's 1 if it's blank.
async function contrasts(tab, boxes) {
  const { data } = await tab.send("Page.captureScreenshot");
  return tab.run(async (png, boxes) => {
    const picture = await createImageBitmap(new Blob([Uint8Array.from(atob(png), (c) => c.charCodeAt(0))]));
    const canvas = new OffscreenCanvas(picture.width, picture.height).getContext("2d");
    canvas.drawImage(picture, 0, 0);
    return boxes.map(({ x, y, width, height }) => {
      const { data } = canvas.getImageData(x, y, Math.ceil(width), Math.ceil(height));
      let [darkest, lightest] = [1, 0];
      for (let at = 0; at < data.length; at += 4) {
        const shares = [0.2126, 0.7152, 0.0722].map((share, i) => share * (data[at + i] / 255) ** 2.2);
        const light = shares[0] + shares[1] + shares[2];
        [darkest, lightest] = [Math.min(darkest, light), Math.max(lightest, light)];
      }

      return (lightest + 0.05) / (darkest + 0.05);
    });
  }, data, boxes);
}

// The name, and a thin upright strip that crosses the top of the bar.
function leftOutRow(passage) {
  const row = document.querySelector(`${passage} tr:has([aria-pressed=true])`);
  const name = row.querySelector(".given");
  const bar = row.querySelector(".bar").getBoundingClientRect();
  return {
    name: name.textContent,
    decoration: getComputedStyle(name).textDecorationLine,
    boxes: [
      name.getBoundingClientRect().toJSON(),
      { x: bar.x + bar.width / 2, y: bar.y - 3, width: 1, height: 6 },
    ],
  };
}

// Each run of text, and each empty box that's filled with a color, with a little room round it.
function everythingDrawn() {
  const found = [];
  for (const element of document.querySelectorAll("main *")) {
    const place = element.closest("section")?.id ?? "the page";
    for (const text of [...element.childNodes].filter((node) => node instanceof Text && node.data.trim())) {
      const range = new Range();
      range.selectNode(text);
      found.push({ what: `“${text.data}” in ${place}`, box: range.getBoundingClientRect().toJSON() });
    }

    if (!element.hasChildNodes() && getComputedStyle(element).backgroundColor !== "rgba(0, 0, 0, 0)") {
      const { x, y, width, height } = element.getBoundingClientRect();
      const box = { x: x - 1, y: y - 1, width: width + 2, height: height + 2 };
      found.push({ what: `${element.localName}.${element.classList[0]} in ${place}`, box });
    }
  }

  return found.filter(({ box }) => box.width > 0 && box.height > 0);
}

// What stands out from its background.
async function whatShows(tab) {
  const drawn = await tab.run(everythingDrawn);
  const found = await contrasts(tab, drawn.map(({ box }) => box));
  return drawn.filter((_, at) => found[at] >= 2).map(({ what }) => what);
}

await withTab(async (tab) => {
  // The window is tall enough for the whole page.
  await tab.send("Emulation.setDeviceMetricsOverride", { width: 1280, height: 8000, deviceScaleFactor: 1, mobile: false });
  await press(tab, "Leave out December");
  await press(tab, "Paste your own…");
  await tab.run(() => document.querySelector("textarea").focus());
  await tab.send("Input.insertText", { text: halfYear.replaceAll("|", "\t").replaceAll(" / ", "\n") });
  await press(tab, "Plot them");
  await press(tab, "Leave out the latest month");

  // A dot that has moved brings out the note.
  await tab.run(() => document.querySelector("#workbench .handle").focus());
  await tab.send("Input.dispatchKeyEvent", { type: "keyDown", key: "ArrowUp" });

  const faint = [];
  for (const scheme of ["light", "dark"]) {
    await setColors(tab, scheme, "none");
    const usual = await whatShows(tab);
    assert(usual.includes("“Put my figures back” in workbench") && usual.includes("span.bar in leave-out"));

    // Whatever shows in the usual colors has to show in forced ones, as many times.
    await setColors(tab, scheme, "active");
    const forced = await whatShows(tab);
    const count = (list, what) => list.filter((other) => other === what).length;
    for (const what of new Set(usual)) {
      if (count(forced, what) < count(usual, what)) faint.push(`${scheme}: ${what}`);
    }

    for (const [passage, name] of [["#leave-out", "December"], ["#workbench", "Jun 2026"]]) {
      const row = await tab.run(leftOutRow, passage);
      assert.deepEqual([row.name, row.decoration], [name, "line-through"]);
      const [ofName, ofBar] = await contrasts(tab, row.boxes);
      if (ofName < 4.5) faint.push(`${scheme}: the name ${name}`);
      if (ofBar < 3) faint.push(`${scheme}: the bar of ${name}`);
    }
  }

  assert.deepEqual(faint, []);
});
