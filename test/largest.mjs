#!/usr/bin/env node
// Runs the built server with the longest routine that it allows and a cast of 150, and compares its
// stretches with a plain search of a chart that's kept here. Then it times a crowd of 1,000.
import assert from "node:assert/strict";
import { spawn } from "node:child_process";
import { setTimeout as sleep } from "node:timers/promises";

const [length, castSize, rounds, crowdSize, recuts] = [4000, 150, 500, 1000, 100];
const login = { email: "cleo@example.com", password: "five-six-seven-eight" };
const { PROGRAM, URL: address } = process.env;
let cookie = "";

async function call(name, args) {
  const reply = await fetch(`${address}/_calls/${name}`, {
    method: "POST",
    headers: { "content-type": "application/json", origin: address, cookie },
    body: JSON.stringify(args),
  });
  const text = await reply.text();
  assert(reply.ok, `${name}: ${reply.status} ${text}`);
  cookie ||= reply.headers.getSetCookie().map((line) => line.split(";")[0]).join("; ");
  return text && JSON.parse(text);
}

async function waitForServer() {
  for (let tries = 0; tries < 300; tries++) {
    if (await fetch(`${address}/healthz`).then((reply) => reply.ok, () => false)) return;
    await sleep(100);
  }
  assert.fail("The server didn't start.");
}

// The seed is fixed, so that a failure repeats.
let seed = 5678;
const below = (limit) => (seed = (seed * 48271) % 2147483647) % limit;

function randomSpan(longest) {
  const first = 1 + below(length);
  return { first, last: Math.min(length, first + below(longest)) };
}

const openedAt = (seen_revision) => ({ seen_revision });

// Cuts some counts, and puts as many in somewhere else.
async function moveCounts(id, rows, revision) {
  const amount = 1 + below(8);
  const [cut, added] = [0, 1].map(() => 1 + below(length - amount)).map((first) => ({ first, last: first + amount - 1 }));
  await call("recuts/make", { id, recut: { splice: "cut", span: cut }, note: "", seen: openedAt(revision) });
  await call("recuts/make", { id, recut: { splice: "put_in", span: added }, note: "", seen: openedAt(revision + 1) });
  for (const row of rows) {
    row.splice(cut.first - 1, amount);
    row.splice(added.first - 1, 0, ...Array(amount).fill(false));
  }
}

// Returns whether each dancer ends up cleared on each count.
async function rehearse(id, cast) {
  const chart = new Map(cast.map((dancer) => [dancer, Array(length).fill(false)]));
  for (let round = 1, revision = 0; round <= rounds; round++) {
    const [group, watched, changed] = [cast.filter(() => below(4) === 0), randomSpan(600), randomSpan(16)];
    const sign_off = { watched, passed: [watched], seen: openedAt(revision), note: "" };
    await call("sign_offs/give", { routine_id: id, dancer_ids: group, sign_off });
    for (const dancer of group) chart.get(dancer).fill(true, watched.first - 1, watched.last);
    await call("steps/change", { id, span: changed, note: "", seen: openedAt(revision++) });
    for (const row of chart.values()) row.fill(false, changed.first - 1, changed.last);
    if (round % (2 * rounds / recuts) === 0) {
      await moveCounts(id, chart.values(), revision);
      revision += 2;
    }
  }
  return [...chart.values()];
}

function longestStretch(rows, needed) {
  let best;
  for (let first = 1; first <= length; first++) {
    let together = rows;
    for (let last = first; last <= length; last++) {
      together = together.filter((row) => row[last - 1]);
      if (together.length < needed) break;
      if (!best || last - first > best.last - best.first) best = { first, last };
    }
  }
  return best;
}

async function timed(name, args) {
  const started = Date.now();
  const result = await call(name, args);
  const ms = Date.now() - started;
  console.log(`${name} for the crowd: ${ms} ms`);
  assert(ms < 5000, `${name} took ${ms} ms`);
  return result;
}

// Each dancer has four counts more than the last, so every number of dancers is a trade-off.
async function checkCrowd(crowd) {
  const id = await call("routines/add", { setup: { details: { title: "Street parade" }, length } });
  await call("casting/add", { id, dancer_ids: crowd });
  const spans = crowd.map((_, i) => ({ first: 1, last: 4 * (i + 1) }));
  for (const [i, watched] of spans.entries()) {
    const sign_off = { watched, passed: [watched], seen: openedAt(0), note: "" };
    await call("sign_offs/give", { routine_id: id, dancer_ids: [crowd[i]], sign_off });
  }

  const plan = await timed("shots/plan", { id, shot: {} });
  assert.deepEqual(plan.trade_offs, spans.map((span, i) => ({ dancers: crowdSize - i, span })));

  await timed("shots/plan", { id, shot: { needed: 1, lead_ids: crowd } });
  const sign_off = { watched: spans.at(-1), passed: [spans.at(-1)], seen: openedAt(0), note: "" };
  await timed("sign_offs/give", { routine_id: id, dancer_ids: crowd, sign_off });
  await timed("steps/change", { id, span: spans[0], note: "" });
  await timed("shots/plan", { id, shot: {} });
  await timed("casting/list", { id });
  await timed("routines/list", {});
  await timed("people/list", {});

  for (const dancer_id of crowd) {
    await call("take_backs/make", { routine_id: id, dancer_id, span: spans[0], note: "x".repeat(1000) });
  }
  const takeBacks = await timed("take_backs/list", { routine_id: id });
  assert.deepEqual(takeBacks.map(({ dancer_id }) => dancer_id), crowd.toReversed());
  const giveHavingSeen = (takeBack) => timed("sign_offs/give", {
    routine_id: id,
    dancer_ids: crowd,
    sign_off: { ...sign_off, seen: openedAt(1), seen_take_back: takeBack.id },
  });
  await assert.rejects(giveHavingSeen(takeBacks[1]), /counts 1–4 taken back/);
  await giveHavingSeen(takeBacks[0]);

  // One dancer loses every other count, which is as many pieces as an undo can give back.
  const part = { routine_id: id, dancer_id: crowd[0] };
  const takeBackAll = async () => {
    await call("take_backs/make", { ...part, span: sign_off.watched, note: "" });
    return (await call("progress/of_dancer", part)).undoable_id;
  };
  const passed = Array.from({ length: length / 2 }, (_, i) => ({ first: 2 * i + 2, last: 2 * i + 2 }));
  await call("sign_offs/give", {
    routine_id: id,
    dancer_ids: [crowd[0]],
    sign_off: { ...sign_off, passed, seen: openedAt(1), seen_take_back: await takeBackAll() },
  });
  const take_back_id = await takeBackAll();

  // Every phrase starts a section, and a recut at the start moves them all.
  for (let first = 1; first <= length; first += 8) {
    await call("sections/add", { routine_id: id, section: { name: `Part ${first}`, first, steps: "x".repeat(1000) } });
  }
  for (let done = 0; done < recuts - 1; done++) {
    const recut = { splice: done % 2 ? "put_in" : "cut", span: { first: 1, last: 1 } };
    const args = { id, recut, note: "x".repeat(1000), seen: openedAt(1 + done) };
    await (done === 0 ? timed : call)("recuts/make", args);
  }
  await timed("progress/of_dancer", part);
  await timed("undos/make", { ...part, take_back_id });
  const { progress } = await timed("progress/of_dancer", part);
  assert.deepEqual(progress.cleared, passed.map(({ first }) => ({ first: first - 1, last: first - 1 })));
  const whole = { first: 1, last: length - 1 };
  await call("sign_offs/give", {
    routine_id: id,
    dancer_ids: [crowd[0]],
    sign_off: { watched: whole, passed: [whole], seen: openedAt(recuts), seen_take_back: take_back_id, note: "" },
  });

  assert.deepEqual((await timed("shots/plan", { id, shot: {} })).span, whole);
  assert.equal((await timed("routines/one", { id })).sections.length, length / 8);
  await timed("take_backs/list", { routine_id: id });
  await timed("steps/changes", { id });
  await timed("routines/list", {});
}

// The routine is shortened and lengthened 500 times, under a sign-off of 2,000 separate counts.
async function checkLengths(dancer_id) {
  const details = { title: "Overture", phrase_length: 8, tempo: null, is_wrapped: false };
  const id = await call("routines/add", { setup: { details, length } });
  await call("casting/add", { id, dancer_ids: [dancer_id] });
  const passed = Array.from({ length: length / 2 }, (_, i) => ({ first: 2 * i + 2, last: 2 * i + 2 }));
  const sign_off = { watched: { first: 1, last: length }, passed, seen: openedAt(0), note: "" };
  await call("sign_offs/give", { routine_id: id, dancer_ids: [dancer_id], sign_off });
  const resize = (was, now) => call("routines/update", { id, edited: { was: { details, length: was }, now: { details, length: now } } });
  for (let round = 0; round < rounds; round++) {
    await resize(length, length - 8);
    await resize(length - 8, length);
  }

  const { latest_change: seen_change } = await call("progress/of_dancer", { routine_id: id, dancer_id });
  const recut = { splice: "cut", span: { first: 1, last: 2 } };
  const cutHavingSeen = (seen_change) => ({ id, recut, note: "", seen: { ...openedAt(2 * rounds), seen_change } });
  await assert.rejects(call("recuts/make", cutHavingSeen({ ...seen_change, at_ms: 1 })), /backup was restored/);
  await timed("recuts/make", cutHavingSeen(seen_change));
  const { rulings } = await timed("progress/of_dancer", { routine_id: id, dancer_id });
  assert.deepEqual(rulings[0].whereabouts.spans, passed.slice(0, -5));
  const changes = await timed("steps/changes", { id });
  assert.equal(changes.filter(({ whereabouts }) => whereabouts?.spans.length).length, 1);
  await timed("routines/one", { id });
}

const settings = { ADMIN_EMAIL: login.email, ADMIN_PASSWORD: login.password, SMTP: "log" };
const server = spawn(PROGRAM, { env: { ...process.env, ...settings }, stdio: "ignore", timeout: 300_000 });
try {
  await waitForServer();
  await call("account/sign_in", login);
  for (let i = 0; i < crowdSize; i++) {
    await call("people/invite", { name: `Dancer ${i}`, email: `dancer${i}@example.com`, role: "dancer" });
  }
  const crowd = (await call("people/list", {})).filter(({ role }) => role === "dancer").map(({ id }) => id);
  const cast = crowd.slice(0, castSize);
  const id = await call("routines/add", { setup: { details: { title: "Dream ballet" }, length } });
  await call("casting/add", { id, dancer_ids: cast });

  const rows = await rehearse(id, cast);
  for (const needed of [1, 40, 100, 140, castSize]) {
    const started = Date.now();
    const plan = await call("shots/plan", { id, shot: { needed } });
    console.log(`${needed} dancers: ${JSON.stringify(plan.span)} in ${Date.now() - started} ms`);
    assert.deepEqual(plan.span ?? undefined, longestStretch(rows, needed));
  }

  await checkCrowd(crowd);
  await checkLengths(crowd[0]);
} finally {
  server.kill();
}
