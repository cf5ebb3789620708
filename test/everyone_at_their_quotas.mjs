#!/usr/bin/env node
// Fills the built server with a large family's data, and then uses it.
// 1. Eight siblings send each kind of thing until they reach its quota. After each flood, Bo
//    must still be able to read and vote, and the moderator to invite someone.
// 2. They decide 400 of those threads. The record and the plan must be right at that size, and
//    after 40 revisits in one line. Removing the eight mustn't change who counts in Bo's thread.
import assert from "node:assert/strict";
import { bulk, invited, newThread, rose, server } from "./family.mjs";

const bo = await invited("Bo");
const flooders = [];
for (const name of ["Ann", "Cy", "Di", "Ed", "Flo", "Gus", "Hal", "Jo"]) flooders.push(await invited(name));

const thread_id = await bo.send("threads/start", newThread);
const choice = await bo.send("proposals/add", { thread_id, terms: "Split it evenly." });

// Each sibling stops when they're refused, or after `most` calls. `quotas` has how many should be
// accepted from the first two, so that a quota which is too low fails as well.
async function flood(name, most, quotas, body) {
  const accepted = await Promise.all(flooders.map(async (sibling, who) => {
    for (let count = 0; count < most; count++) {
      const { status, text } = await sibling.post(name, body(who, count));
      if (status === 400) return count;
      assert.equal(status, 200, `${name} got ${status}: ${text}`);
    }
  }));

  await bo.send("threads/open");
  await bo.send("consent/asked_of_me");
  await bo.send("closing/records");
  await bo.send("conversation/read", { id: thread_id });
  await bo.send("replies/add", { thread_id, text: "Please stop." });
  await bo.send("proposals/back", { thread_id, choice });
  await rose.send("people/invite", { name: "Kit", email: "kit@example.com", role: "sibling" });
  assert.deepEqual(accepted.slice(0, 2), quotas, name);
}

await flood("replies/add", 1_200, [1_000, 25], who => ({ thread_id, text: bulk(who % 2 ? 10_000 : 250) }));

// The largest proposal has the largest cost, a share for everyone, and ten duties.
const payers = (await bo.send("proposals/parties")).map(it => it.holder);
const largest = {
  terms: bulk(600),
  cost: { amount: "1,000,000", schedule: "one_off", shares: payers.map(payer => ({ payer, amount: "100,000" })) },
  duties: Array(10).fill({ sibling_id: payers[0].sibling, text: bulk(120) }),
};

await flood("proposals/add", 5_000, [50, 50], () => ({ thread_id, ...largest }));

// In a thread of its own, each sibling corrects their largest proposal for as long as they may.
const corrected_id = await rose.send("threads/start", newThread);
for (const sibling of flooders) await sibling.send("proposals/add", { thread_id: corrected_id, ...largest });
const offer = await bo.send("corrections/offer", { thread_id: corrected_id, number: 1 });
const nth = count => ({
  ...offer,
  terms: count ? bulk(598) + String(count).padStart(2) : offer.terms,
  duties: offer.duties.map(it => ({ ...it, id: it.id + 10 * count })),
});

await flood("corrections/save", 5_000, [49, 49], (who, count) => {
  return { thread_id: corrected_id, number: who + 1, change: { was: nth(count), now: nth(count + 1) } };
});

const versions = (await bo.send("conversation/read", { id: corrected_id })).proposals.map(it => it.earlier.length);
assert.deepEqual(versions, Array(8).fill(49));
await bo.send("proposals/back", { thread_id: corrected_id, choice: 1, version: 50 });
await flood("threads/start", 600, [50, 50], () => newThread);

// This character stands for 18 letters, so these are the slowest names to compare.
const names = await Promise.all(flooders.map(async it => (await it.send("account/me")).name));
await flood("account/rename", 5_000, [50, 50], (who, count) => {
  const was = names[who];
  names[who] = `${"\ufdfa".repeat(90)} ${who}-${count}`;
  return { name: { was, now: names[who] } };
});

// With all of that saved, the siblings decide every thread but those two, and the record names them.
const kit = (await rose.send("people/list")).find(it => it.name === "Kit");
await rose.send("people/withdraw", { id: kit.id });
const rest = (await bo.send("threads/open")).map(it => it.id).filter(id => id !== thread_id && id !== corrected_id);
for (const id of rest) await bo.send("proposals/add", { thread_id: id, ...largest });
await Promise.all([bo, ...flooders].map(async sibling => {
  for (const id of rest) await sibling.send("proposals/back", { thread_id: id, choice: 1 });
}));

const records = await bo.send("closing/records");
assert.equal(records.filter(it => it.ending.verdict.decided[1].length === 9).length, 400);

// The plan has all of them. Then Bo replaces one 40 times over, each time with only words.
const toPay = async () => (await bo.send("plan/read")).pledges.map(it => it.part.one_off);
assert.deepEqual(await toPay(), Array(10).fill(400 * 100_000_00));
let revisits = rest[0];
for (let count = 0; count < 40; count++) {
  revisits = await bo.send("threads/start", { new: { ...newThread.new, revisits } });
  await bo.send("proposals/add", { thread_id: revisits, terms: "Stop." });
  await Promise.all([bo, ...flooders].map(it => it.send("proposals/back", { thread_id: revisits, choice: 1 })));
}

await bo.send("consent/set_paid", { thread_id: rest[1], position: 9, is_paid: true });
assert.deepEqual(await toPay(), [...Array(9).fill(399 * 100_000_00), 398 * 100_000_00]);
assert.deepEqual(await bo.send("consent/asked_of_me"), []);
assert.equal((await bo.send("closing/records")).filter(it => it.decision.replaced_by?.id === revisits).length, 40);

// Removing everyone else leaves Bo's count as it was.
for (const { id, name, is_me } of await rose.send("people/list")) {
  if (!is_me && name !== "Bo") await rose.send("people/set_removed", { id, is_removed: true });
}

await bo.send("proposals/back", { thread_id, choice });
const thread = await bo.send("conversation/read", { id: thread_id });
assert.deepEqual([thread.is_closed, thread.sibling_count, thread.unable_to_vote.length], [false, 9, 8]);

server.kill();
