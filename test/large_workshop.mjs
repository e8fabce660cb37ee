#!/usr/bin/env node
// Gives the built server a large workshop, of 100 learners with 120 days each, and checks what the
// busiest screens are then sent. It prints how long each took.
import assert from "node:assert/strict";
import { spawn } from "node:child_process";
import { randomUUID } from "node:crypto";
import { setTimeout as sleep } from "node:timers/promises";

const [learnerCount, dayCount] = [100, 120];
const { PROGRAM, URL: address } = process.env;
const [username, password] = ["trainer@example.com", "a-long-test-password"];
let cookie = "";

async function call(name, args = {}) {
  const reply = await fetch(`${address}/_calls/${name}`, {
    method: "POST",
    headers: { "content-type": "application/json", "idempotency-key": randomUUID(), origin: address, cookie },
    body: JSON.stringify(args),
  });
  const body = await reply.text();
  assert(reply.ok, `${name}: ${reply.status} ${body}`);
  cookie ||= reply.headers.getSetCookie().map((line) => line.split(";")[0]).join("; ");
  return body && JSON.parse(body);
}

async function timed(name, args) {
  const start = performance.now();
  const result = await call(name, args);
  console.log(`${name}: ${Math.round(performance.now() - start)} ms`);
  return result;
}

async function waitForServer() {
  for (let tries = 0; tries < 300; tries++) {
    if (await fetch(`${address}/healthz`).then((reply) => reply.ok, () => false)) return;
    await sleep(100);
  }
  assert.fail("the server didn't start");
}

// Every day is good or too short to count, apart from the last two. So everyone reaches the top, and
// is then eased down.
async function recordDays(learner_id, today) {
  for (let daysAgo = dayCount; daysAgo > 0; daysAgo--) {
    const date = new Date(Date.parse(today) - daysAgo * 86_400_000).toISOString().slice(0, 10);
    const minutes = daysAgo % 5 === 1 ? 15 : daysAgo % 5 === 2 ? 360 : 720;
    const weighed = { whole: 5000, broken: daysAgo <= 2 ? 5000 : 0, minutes };
    await call("weighing/record", { seen: { learner_id, date, mark: "blank", revision: 0 }, mark: { weighed } });
  }
}

const env = { ...process.env, ADMIN_EMAIL: username, ADMIN_PASSWORD: password };
const server = spawn(PROGRAM, { env, stdio: "ignore" });
try {
  await waitForServer();
  await call("account/sign_in", { username, password });
  const targets = Array.from({ length: 30 }, (_, i) => 1000 + 100 * i);
  await call("ladders/set", { change: { now: { targets, whole_percent: 80, full_day: 720 } } });
  for (let i = 0; i < learnerCount; i++) {
    await call("people/add", { name: `Learner ${i}`, username: `learner${i}`, role: "learner" });
  }

  const { today, lines } = await call("weighing/sheet");
  await Promise.all(lines.map((line) => recordDays(line.slot.learner_id, today)));

  const rungs = Array(learnerCount).fill(29);
  assert.deepEqual((await timed("weighing/sheet")).lines.map((line) => line.start.rung), rungs);
  const { learners } = await timed("overview/everyone");
  assert.deepEqual(learners.map((learner) => learner.rung), rungs);
  const { days, others } = await timed("progress/of", { id: learners[0].id });
  assert.equal(days.length, dayCount);
  const grams = 5000 * (learnerCount - 1);
  assert.deepEqual(others, days.map(({ date }, i) => ({ date, whole: grams, broken: i < dayCount - 2 ? 0 : grams })));
  const log = await timed("spreadsheet/all_days");
  assert.equal(log.trim().split("\n").length, 1 + learnerCount * dayCount);
} finally {
  server.kill();
}
