#!/usr/bin/env node
// Shares a crowd from a browser that refuses to copy, which a page test's never does.
import assert from "node:assert/strict";
import { browser, test, waitFor } from "./support/steps.mjs";

const wontCopy = `
  Clipboard.prototype.write = Clipboard.prototype.writeText = () => Promise.reject(new DOMException());
  document.execCommand = () => false;`;

const share = async (tab) => {
  const notice = "This browser wouldn't copy the link. It's in the address bar.";
  await tab.click("Share crowd 12");
  await waitFor(tab, "a notice", "document.body.innerText", (words) => words.includes(notice));
  assert.equal(await tab.evaluate("location.pathname + location.search"), "/?crowd=12&match=friendly");
  assert.equal(await tab.evaluate("document.activeElement.id"), "stadium");
};
await test("a link that can't be copied is in the address bar", share, { crowd: 12, script: wontCopy });

await browser.close();
