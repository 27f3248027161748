#!/usr/bin/env node
// Assistive software may focus Next step and click it before the page is drawn again. A page test
// can't do that, since it draws after each event.
import assert from "node:assert/strict";
import { closeChromium, runInPage } from "./chromium.mjs";

// This runs in the page. It types an end year, and returns the year after each of two presses.
async function yearsAfterPresses() {
  const drawn = () => new Promise((resolve) => requestAnimationFrame(() => setTimeout(resolve)));
  const button = (name) => [...document.querySelectorAll("button")].find((it) => it.textContent === name);
  while (!button("Plan")) await drawn();
  button("Plan").click();
  await drawn();

  const endYear = [...document.querySelectorAll("label")].find((it) => it.textContent === "End year").control;
  endYear.focus();
  endYear.select();
  document.execCommand("insertText", false, "2073");
  await drawn();

  const press = async () => {
    button("Next step").focus();
    button("Next step").click();
    await drawn();
    return document.querySelector(".standing dd").textContent;
  };

  return [await press(), await press()];
}

const years = await runInPage(yearsAfterPresses);
await closeChromium();

// The first press only enters the year.
assert.deepEqual(years, ["2071", "2073"]);
