#!/usr/bin/env node
// Checks the order in which text is drawn. A page test can't, since it only measures whole elements.
import assert from "node:assert/strict";
import { withTab } from "./lib/chromium.mjs";

// In the page, this returns what's drawn out of order. Apart from what's inside one of `names`,
// each character has to be to the right of the one before it, if they're on the same line.
function misplaced(names) {
  const found = [], walker = document.createTreeWalker(document.body, NodeFilter.SHOW_TEXT);
  let previous = { boxes: [] };
  while (walker.nextNode()) {
    const node = walker.currentNode;
    let block = node.parentElement;
    while (getComputedStyle(block).display === "inline") block = block.parentElement;
    for (let at = 0; at < node.length; ) {
      const text = names.find(name => node.data.startsWith(name, at)) ?? node.data[at];
      const range = new Range();
      range.setStart(node, at);
      range.setEnd(node, (at += text.length));
      const boxes = [...range.getClientRects()].filter(box => box.width > 1);
      if (boxes.length === 0) continue;
      const isBehind = (box, other) =>
        Math.abs(box.bottom - other.bottom) < box.height / 2 && box.left < other.right - 2;
      if (block === previous.block && boxes.some(a => previous.boxes.some(b => isBehind(a, b)))) {
        found.push(block.textContent);
      }

      previous = { block, boxes };
    }
  }

  return [...new Set(found)];
}

await withTab(async ({ send, run, load, click }) => {
  for (const label of ["Remove", "Undo"]) await click(label);
  const example = await run(() => localStorage.plan);

  // Opens the example, with this change to its systems.
  async function open(change) {
    const plan = JSON.parse(example);
    change(plan.systems);
    await run(text => (localStorage.plan = text), JSON.stringify(plan));
    await load();
  }

  const text = selector => run(it => document.querySelector(it).textContent, selector);

  async function expectInOrder(names) {
    for (const media of ["print", "screen"]) {
      await send("Emulation.setEmulatedMedia", { media });
      assert.deepEqual(await run(misplaced, names), []);
    }
  }

  async function expectAlreadyOn(names, line) {
    await click("Costs and start times");
    assert.equal(await text(".paid .amount"), "$561.03");
    const shown = (await text(".carried")).replace(/\p{Bidi_Control}/gu, "");
    assert.equal(shown, `Already on as Monday begins: ${line}`);
    await expectInOrder(names);
  }

  const [arabic, database, queue] = ["قاعدة السجلات", "מסד רשומות", "תור הודעות"];
  await open(systems => (systems[7].details.name = arabic));
  await expectAlreadyOn([arabic], `${arabic} (2 × 16-core)`);

  await open(systems => {
    systems[7].details.name = database;
    systems[6].details.name = queue;
    systems[6].week.fill("small");
  });
  await expectAlreadyOn([queue, database], `${queue} (3 × 4-core), ${database} (2 × 16-core)`);
});
