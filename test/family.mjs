// What the scripts share. Importing this starts the built server, with the memory that README.md
// says it needs, and signs Rose in as the moderator.
import assert from "node:assert/strict";
import { spawn } from "node:child_process";
import { setPriority } from "node:os";
import { setTimeout as sleep } from "node:timers/promises";

// test/play.sh runs beside these floods, and fails if Chromium is too slow to exit. The server
// inherits this.
setPriority(19);

const { PROGRAM, URL } = process.env;
export const password = "a-long-password";
const settings = {
  ADMIN_EMAIL: "rose@example.com",
  ADMIN_PASSWORD: password,
  SMTP: "log",
  MAIL_FROM: "app@example.com",
  SITE_URL: URL,
  STET_MEMORY: "512M",
};

export const server = spawn(PROGRAM, { env: { ...process.env, ...settings }, stdio: ["ignore", "ignore", "pipe"] });
process.on("exit", () => server.kill());
let log = "";
server.stderr.on("data", chunk => (log = (log + chunk).slice(-100_000)));

export const newKey = () => ({ "idempotency-key": crypto.randomUUID() });

function client() {
  let cookie = "";
  async function post(name, body = {}, more = {}) {
    const headers = { "content-type": "application/json", origin: URL, cookie, ...more };
    const reply = await fetch(`${URL}/_calls/${name}`, { method: "POST", headers, body: JSON.stringify(body) });
    cookie = reply.headers.getSetCookie().map(it => it.split(";")[0]).join("; ") || cookie;
    return { status: reply.status, text: await reply.text() };
  }

  // This has an idempotency key, as the page's calls do.
  async function send(name, body) {
    const { status, text } = await post(name, body, newKey());
    assert.equal(status, 200, `${name} got ${status}: ${text.slice(0, 200)}`);
    return JSON.parse(text);
  }

  return { post, send };
}

async function waitFor(what, find) {
  for (let tries = 0; tries < 600; tries++) {
    const found = await find();
    if (found) return found;
    await sleep(50);
  }

  assert.fail(`${what} didn't come:\n${log}`);
}

export const rose = client();

export async function invited(name) {
  const [person, email] = [client(), `${name.toLowerCase()}@example.com`];
  log = "";
  await rose.send("people/invite", { name, email, role: "sibling" });
  const [, code] = await waitFor("the invitation", () => log.match(/reset#(\w+)"/));
  await person.send("reset/set_password", { code, password });
  await person.send("account/sign_in", { email, password });
  return person;
}

await waitFor("the server", () => fetch(`${URL}/healthz`).then(it => it.ok, () => false));
await rose.send("account/sign_in", { email: settings.ADMIN_EMAIL, password });

// JSON takes six bytes for each of these, which is the most for any character.
export const bulk = size => "\x01".repeat(size);
const decide_by = new Date(Date.now() + 9 * 86_400_000).toISOString().slice(0, 10);
export const newThread = { new: { title: bulk(120), topic: "costs", opening: "𠮷".repeat(10_000), decide_by } };
