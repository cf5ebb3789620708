#!/usr/bin/env node
// Cy's script sends the built server all that it will take. While he keeps sending, Bo must be able
// to open Ann's thread, reply, propose and vote.
import assert from "node:assert/strict";
import { bulk, invited, newKey, newThread, server } from "./family.mjs";

const [ann, bo, cy] = [await invited("Ann"), await invited("Bo"), await invited("Cy")];
const thread_id = await ann.send("threads/start", newThread);
const choice = await ann.send("proposals/add", { thread_id, terms: "Split it evenly." });

// Cy makes this call up to `most` times, eight at once, and stops when he's refused.
async function repeat(most, call) {
  let count = 0;
  await Promise.all(Array.from({ length: 8 }, async () => {
    while (count < most && (await call(count++)).status === 200);
  }));
}

// Bo takes part while Cy keeps making this call, whatever answer he gets.
async function boTakesPart(call) {
  let isDone = false;
  const senders = Array.from({ length: 8 }, async () => {
    for (let count = 0; !isDone; count++) await call(count);
  });

  await bo.send("threads/open");
  await bo.send("conversation/read", { id: thread_id });
  await bo.send("replies/add", { thread_id, text: "Please stop." });
  await bo.send("proposals/add", { thread_id, terms: "Ignore Cy." });
  await bo.send("proposals/back", { thread_id, choice: null });
  await bo.send("proposals/back", { thread_id, choice });
  isDone = true;
  await Promise.all(senders);
}

const own = [];
while (own.length < 50) own.push(await cy.send("threads/start", newThread));
const pause = { thread_id: own.pop() };
pause.number = await cy.send("time_outs/call", pause);

let statement = null;
for (const [most, text] of [[5_000, bulk(10_000)], [90_000, "a".repeat(1_900)]]) {
  const save = (was, headers) => cy.post("statements/save", { ...pause, change: { was, now: text } }, headers);
  await save(statement);
  statement = text;
  await repeat(most, () => save(text, newKey()));
}

const reply = (count, size) => cy.post("replies/add", { thread_id: own[count % own.length], text: "𠮷".repeat(size) });
for (const size of [10_000, 1_000, 50]) await repeat(2_000, count => reply(count, size));
await boTakesPart(count => reply(count, [10_000, 1_000, 50][count % 3]));
await boTakesPart(count => cy.post("proposals/back", { thread_id, choice: count % 2 ? choice : null }, newKey()));
assert((await ann.send("conversation/read", { id: thread_id })).proposals[0].backers.includes("Bo"));

server.kill();
