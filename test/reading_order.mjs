#!/usr/bin/env node
// Checks the order in which text is drawn. A page test can't, since it only measures whole elements.
import assert from "node:assert/strict";
import { withTab } from "./lib/chromium.mjs";

// In the page, this returns what's drawn out of order. Apart from what's inside one of `names`,
// each character has to be to the right of the one before it, if they're on the same line.
function misplaced(names) {
  const found = [], walker = document.createTreeWalker(document.body, NodeFilter.SHOW_TEXT);
  let previous = { boxes: [] };
  while (walker.nextNode()) {
    const node = walker.currentNode;
    let block = node.parentElement;
    while (getComputedStyle(block).display === "inline") block = block.parentElement;
    for (let at = 0; at < node.length; ) {
      const text = names.find(name => node.data.startsWith(name, at)) ?? node.data[at];
      const range = new Range();
      range.setStart(node, at);
      range.setEnd(node, (at += text.length));
      const boxes = [...range.getClientRects()].filter(box => box.width > 1);
      if (boxes.length === 0) continue;
      const isBehind = (box, other) =>
        Math.abs(box.bottom - other.bottom) < box.height / 2 && box.left < other.right - 2;
      if (block === previous.block && boxes.some(a => previous.boxes.some(b => isBehind(a, b)))) {
        found.push(block.textContent);
      }

      previous = { block, boxes };
    }
  }

  return [...new Set(found)];
}

await withTab(async ({ send, run, load, click }) => {
  for (const label of ["Remove", "Undo"]) await click(label);
  const example = await run(() => localStorage.plan);

  // Opens the example, with this change to its systems.
  async function open(change) {
    const plan = JSON.parse(example);
    change(plan.systems);
    await run(text => (localStorage.plan = text), JSON.stringify(plan));
    await load();
  }

  const text = selector => run(it => document.querySelector(it).textContent, selector);

  async function expectInOrder(names) {
    for (const media of ["print", "screen"]) {
      await send("Emulation.setEmulatedMedia", { media });
      assert.deepEqual(await run(misplaced, names), []);
    }
  }

  async function expectAlreadyOn(names, line) {
    await click("Costs and start times");
    assert.equal(await text(".paid .amount"), "$561.03");
    const shown = (await text(".carried")).replace(/\p{Bidi_Control}/gu, "");
    assert.equal(shown, `Already on as Monday begins: ${line}`);
    await expectInOrder(names);
  }

  const [arabic, database, queue] = ["قاعدة السجلات", "מסד רשומות", "תור הודעות"];
  await open(systems => (systems[7].details.name = arabic));
  await expectAlreadyOn([arabic], `${arabic} (2 × 16-core)`);

  await open(systems => {
    systems[7].details.name = database;
    systems[6].details.name = queue;
    systems[6].week.fill("small");
  });
  await expectAlreadyOn([queue, database], `${queue} (3 × 4-core), ${database} (2 × 16-core)`);

  async function type(selector, entry) {
    await run(it => document.querySelector(it).select(), selector);
    await send("Input.insertText", { text: entry });
    await run(() => {});
  }

  async function pointAt(day, hour) {
    const box = await run(() => document.querySelector(".surface").getBoundingClientRect().toJSON());
    const [x, y] = [box.x + (box.width * (hour + 0.5)) / 24, box.y + (box.height * (day + 0.5)) / 7];
    await send("Input.dispatchMouseEvent", { type: "mouseMoved", x, y });
    await run(() => {});
  }

  // Besides scripts that run from right to left, a pasted name can have characters that don't show:
  // ones that turn the text round, open or close an isolate, or end the paragraph.
  const spellings = [
    letter => `שרת ${letter}`,
    letter => `3 خادم (${letter}) ٤٢`,
    letter => `Tax \u202e${letter}`,
    letter => `Tax \u2067${letter}\u2067`,
    letter => `Tax \u2069\u2069\u202e${letter}`,
    letter => `Tax \u2029\u202e${letter}`,
  ];

  // Every system and team has such a name, on every screen and in every message that gives one.
  for (const spell of spellings) {
    const systemNames = [..."אבגדהוזח"].map(spell), teams = [..."טיכל"].map(spell);
    const names = [...systemNames, ...teams].flatMap(it => [it, it.replace("\u2029", " ")]);
    const [signIn, records] = [systemNames[5], systemNames[7]];

    async function expectShown(selector, words) {
      assert.match(await text(selector), words);
      await expectInOrder(names);
    }

    await open(systems => {
      for (const [at, system] of systems.entries()) {
        Object.assign(system.details, { name: systemNames[at], team: teams[at % 4] });
      }

      for (const system of systems.slice(3, 5)) system.week.fill("small");
      systems[5].week.fill("off");
      systems[5].details.support_payer = "own_team";
    });

    await click("Costs and start times");
    await expectShown(".times", /Already on.*Small all week/s);
    await click("Reserve machines");
    await expectShown(".demand", /reserved/);
    await click("Paint the hours");
    await expectShown(".editor", /small is 2 × 4-core/);
    for (const [name, payer] of [[signIn, /its own team/], [records, /recharged to/]]) {
      await click(name);
      await pointAt(0, 10);
      await expectShown(".readout", payer);
    }

    await type("#needs", "א");
    await expectShown("[role=listbox]", /א/);
    await run(() => document.querySelector("[role=option]").click());
    await expectShown(".needs", /already relies on/);
    await click("Remove");
    await expectShown(".toast", /no longer need it/);

    await click("Edit");
    await type("#team", `${teams[0]}\u200b`);
    await expectShown("form", /takes the spelling/);
    await run(text => (localStorage.plan = text), example);
    await click("Save");
    await expectShown("form", /wasn't saved/);
  }
});
