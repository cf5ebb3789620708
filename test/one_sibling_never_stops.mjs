#!/usr/bin/env node
// Cy's script sends the built server all that it will take. While he keeps sending, Bo must be able
// to open Ann's thread, reply, propose and vote, and the server must never run out of room.
import assert from "node:assert/strict";
import { bulk, invited, newKey, newThread, server } from "./family.mjs";

const [ann, bo, cy] = [await invited("Ann"), await invited("Bo"), await invited("Cy")];
const thread_id = await ann.send("threads/start", newThread);
const choice = await ann.send("proposals/add", { thread_id, terms: "Split it evenly." });

let keysKept = 0;

// Returns whether it was accepted. Any refusal has to be for something that Cy has done himself.
async function cySends(name, body, headers) {
  const { status, text } = await cy.post(name, body, headers);
  assert([200, 400, 413, 429].includes(status), `Cy's ${name} got ${status}: ${text.slice(0, 200)}`);
  if (status === 200 && headers) keysKept++;
  return status === 200;
}

// Cy makes this call up to `most` times, eight at once, and stops when he's refused.
async function repeat(most, call) {
  let count = 0;
  await Promise.all(Array.from({ length: 8 }, async () => {
    while (count < most && (await call(count++)));
  }));
}

// Bo takes part while Cy keeps making this call, 48 at once, whatever answer he gets.
async function boTakesPart(call) {
  let isDone = false;
  const senders = Array.from({ length: 48 }, async () => {
    for (let count = 0; !isDone; count++) await call(count);
  });

  await bo.send("threads/open");
  await bo.send("conversation/read", { id: thread_id });
  await bo.send("replies/add", { thread_id, text: "Please stop." });
  await bo.send("proposals/add", { thread_id, terms: "Ignore Cy." });
  await bo.send("proposals/back", { thread_id, choice: null });
  await bo.send("proposals/back", { thread_id, choice });
  isDone = true;
  await Promise.all(senders);
}

// He makes Ann's thread as large as he may, so that it costs the most to send.
for (let count = 0; count < 25; count++) await cy.send("replies/add", { thread_id, text: bulk(10_000) });
const number = await cy.send("proposals/add", { thread_id, terms: bulk(600) });

const own = [];
while (own.length < 50) own.push(await cy.send("threads/start", newThread));
const pause = { thread_id: own.pop() };
pause.number = await cy.send("time_outs/call", pause);

let statement = null;
for (const [most, text] of [[5_000, bulk(10_000)], [90_000, "a".repeat(1_900)]]) {
  const save = (was, headers) => cySends("statements/save", { ...pause, change: { was, now: text } }, headers);
  if (await save(statement)) statement = text;
  await repeat(most, () => save(statement, newKey()));
}

const reply = (count, size) => cySends("replies/add", { thread_id: own[count % own.length], text: "𠮷".repeat(size) });
for (const size of [10_000, 1_000, 50]) await repeat(2_000, count => reply(count, size));
await boTakesPart(count => reply(count, [10_000, 1_000, 50][count % 3]));
const vote = count => ({ thread_id, choice: count % 2 ? choice : null });
await boTakesPart(count => cySends("proposals/back", vote(count), newKey()));

// The server keeps each answer for a day, so he uses up his keys on the longest that he can still get.
const name = "𠮷".repeat(100);
assert(await cySends("account/rename", { name: { was: "Cy", now: name } }));
await repeat(21_000, () => cySends("account/rename", { name: { was: name, now: name } }, newKey()));
assert(19_900 < keysKept && keysKept <= 20_000, `${keysKept} keys were kept`);

// With no key, he can go on for ever. These are the other requests that a sibling can make.
const offer = await cy.send("corrections/offer", { thread_id, number });
const duties = Array(2_000).fill({ sibling_id: "", text: "a" });
for (const [call, body] of Object.entries({
  "account/change_password": () => ({ old_password: "a-wrong-password", new_password: "another-password" }),
  "account/set_wants_mail": count => ({ wants_mail: count % 2 === 0 }),
  "closing/records": () => ({}),
  "closing/withdraw": count => ({ thread_id: own[count % own.length] }),
  "consent/answer": () => ({ thread_id, position: 0, given: "declined" }),
  "consent/set_paid": () => ({ thread_id, position: 0, is_paid: true }),
  "conversation/read": () => ({ id: thread_id }),
  "corrections/save": () => ({ thread_id, number, change: { was: offer, now: { ...offer, terms: "No." } } }),
  "plan/read": () => ({}),
  "proposals/add": () => ({ thread_id, terms: "No.", duties }),
  "proposals/back": vote,
  "reading/mark": count => ({ thread_id, seen: count }),
  "threads/open": () => ({}),
  "threads/start": () => newThread,
  "time_outs/call": () => ({ thread_id: pause.thread_id }),
  "time_outs/set_ready": count => ({ ...pause, is_ready: count % 2 === 0 }),
})) {
  await boTakesPart(count => cySends(call, body(count)));
}

assert((await ann.send("conversation/read", { id: thread_id })).proposals[0].backers.includes("Bo"));
server.kill();
