// Sends 300 sheets, each with ten figures on all twenty lines, and cuts a garment from each. Then
// it lists and reminds a cast of 300, takes the longest remarks from 300 more, and merges
// full sheets and removes figures from the result.
import assert from "node:assert/strict";
import { spawn } from "node:child_process";
import { once } from "node:events";
import { mkdtempSync, rmSync } from "node:fs";
import { tmpdir } from "node:os";
import { join } from "node:path";

const [email, password] = ["admin@example.com", "a-long-password"];
const data = mkdtempSync(join(tmpdir(), "full-house-"));
const server = spawn(process.env.PROGRAM, {
  env: { ...process.env, DATA: data, PORT: "0", ADMIN_EMAIL: email, ADMIN_PASSWORD: password },
  timeout: 120_000,
});
const exited = once(server, "exit");

const port = await new Promise((resolve, reject) => {
  const listen = (output) => {
    const ready = /^ready (\d+)$/m.exec(output);
    if (ready) resolve(ready[1]);
  };
  server.stdout.on("data", listen);
  server.stderr.on("data", listen);
  exited.then(() => reject(new Error("the server didn't start")));
});

async function post(name, args, cookie = "") {
  const reply = await fetch(`http://127.0.0.1:${port}/_calls/${name}`, {
    method: "POST",
    headers: { "content-type": "application/json", "idempotency-key": crypto.randomUUID(), cookie },
    body: JSON.stringify(args),
  });
  if (!reply.ok) throw new Error(`${name}: ${reply.status} ${await reply.text()}`);
  return reply;
}

const call = async (...request) => (await post(...request)).json();

// No line is usually ten centimeters or less, so every figure ends up circled.
const entry = (measure, cm) => ({ measure, length: { thousandths: cm * 1000, unit: "centimeters" } });

async function sendFullSheet(production_id, name) {
  const actor = { name, part: "", remarks: "" };
  const link = await call("actors/send_sheet", { production_id, entries: [entry("head", 1)], actor });
  const measures = (await call("actors/own_sheet", { link })).lines.map((line) => line.measure);
  for (let round = 1; round <= 10; round++) {
    const wanted = measures.filter((measure) => round > 1 || measure !== "head");
    await call("actors/add_figures", { link, entries: wanted.map((it) => entry(it, round)) });
  }
}

async function fillProduction(title, cookie) {
  const production_id = await call("productions/add", { details: { title, is_open: true } }, cookie);
  await Promise.all(Array.from({ length: 10 }, async (_, row) => {
    for (let seat = 0; seat < 30; seat++) await sendFullSheet(production_id, `Chorus ${row}-${seat}`);
  }));
  return production_id;
}

// Cuts from all twenty lines, corrects each, and strikes the garment out and puts it back.
async function cutAndCorrect(id, cookie) {
  const standings = (await call("review/open", { id }, cookie)).lines.map((line) => line.standing);
  await call("decisions/accept", { id, seen: standings }, cookie);
  await call("cutting/record", { sheet_id: id, numbers: standings.map((it) => it.figure), name: "Robe" }, cookie);
  await call("review/add_figures", { id, entries: standings.map((it) => entry(it.measure, 1)) }, cookie);
  for (const stroke of ["struck_out", "put_back"]) await strike(id, stroke, cookie);
}

async function strike(sheet_id, stroke, cookie) {
  const [seen] = await call("cutting/for_sheet", { id: sheet_id }, cookie);
  await call("cutting/strike", { sheet_id, id: seen.id, seen, stroke }, cookie);
}

// Lists 300 actors with the longest names and parts, sends back all their lines, and reminds them.
async function listAndRemind(cookie) {
  const production_id = await call("productions/add", { details: { title: "Ben-Hur", is_open: false } }, cookie);
  const line = (i) => `${"𝒜".repeat(77)}${100 + i}\t${"𝒜".repeat(80)}\t${"a".repeat(60)}${i}@example.com`;
  const text = Array.from({ length: 600 }, (_, i) => line(i % 300)).join("\n");
  const { added, skipped } = await call("cast_list/paste", { production_id, text }, cookie);
  assert.deepEqual([added, skipped.length], [300, 300]);
  for (const { id } of await call("reminders/preview", { production_id }, cookie)) {
    const seen = (await call("review/open", { id }, cookie)).lines.map((line) => line.standing);
    await call("decisions/send_back", { id, seen, message: "" }, cookie);
  }

  const started = performance.now();
  const seen = await call("reminders/preview", { production_id }, cookie);
  await call("reminders/send", { production_id, seen }, cookie);
  console.log(`Reminded ${seen.length} actors in ${Math.round(performance.now() - started)} ms.`);
  assert.equal(seen.filter((it) => it.is_unsent && it.retakes.length === 20).length, 300);
}

// Lists 300 actors by name and email alone. Each sends all twenty lines, with the longest remarks.
async function listAndRemark(cookie) {
  const production_id = await call("productions/add", { details: { title: "Cats", is_open: false } }, cookie);
  const address = (i) => `${"a".repeat(60)}${i}@${`${"b".repeat(60)}.`.repeat(3)}com`;
  const text = Array.from({ length: 300 }, (_, i) => `${"𝒜".repeat(77)}${100 + i}, ${address(i)}`).join("\n");
  await call("cast_list/paste", { production_id, text }, cookie);
  const listed = await call("reminders/preview", { production_id }, cookie);
  assert.deepEqual(listed.map((it) => it.email), Array.from({ length: 300 }, (_, i) => address(i)));

  const remarks = "𝒜".repeat(500);
  for (const { id, link } of listed) {
    const entries = (await call("actors/own_sheet", { link })).lines.map((line) => entry(line.measure, 1));
    await call("actors/add_figures", { link, entries, remarks });
    assert.equal((await call("review/open", { id }, cookie)).remarks, remarks);
  }
}

// Merges a full production's sheets in pairs, until one has all 60,000 figures.
async function mergeAll(cookie) {
  const production_id = await fillProduction("Nabucco", cookie);
  const ids = (await call("cast/list", { production_id }, cookie)).rows.map((row) => row.id);
  let started;
  while (ids.length > 1) {
    const [kept_id, other_id] = ids.splice(0, 2);
    started = performance.now();
    const seen = await call("merging/preview", { kept_id, other_id }, cookie);
    await call("merging/merge", { kept_id, other_id, seen }, cookie);
    ids.push(kept_id);
  }

  const { lines } = await call("review/open", { id: ids[0] }, cookie);
  console.log(`Made the last merge, and opened it, in ${Math.round(performance.now() - started)} ms.`);
  assert.ok(lines.every(({ figures }) => figures.length === 3000 && figures[0].length.thousandths === 10_000));
  assert.equal((await call("notes/list", { sheet_id: ids[0] }, cookie)).length, 299);
  await removeFromEachLine(ids[0], lines, cookie);
}

// Removes each line's two newest figures, which leaves the third standing.
async function removeFromEachLine(id, lines, cookie) {
  const started = performance.now();
  for (const { number } of lines.flatMap(({ figures }) => figures.slice(0, 2))) {
    const seen = await call("removal/preview", { id, number }, cookie);
    await call("removal/remove", { id, seen }, cookie);
  }

  console.log(`Removed 40 figures in ${Math.round(performance.now() - started)} ms.`);
  const left = (await call("review/open", { id }, cookie)).lines;
  assert.deepEqual(left.map((it) => it.figures), lines.map((it) => it.figures.slice(2)));
}

try {
  const signedIn = await post("account/sign_in", { email, password });
  const cookie = signedIn.headers.getSetCookie().map((line) => line.split(";")[0]).join("; ");
  const production_id = await fillProduction("Aida", cookie);

  const started = performance.now();
  const { rows } = await call("cast/list", { production_id }, cookie);
  console.log(`Listed ${rows.length} sheets in ${Math.round(performance.now() - started)} ms.`);
  assert.equal(rows.length, 300);
  assert.ok(rows.every((row) => row.circled === 20));

  for (const row of rows) await cutAndCorrect(row.id, cookie);
  const listing = performance.now();
  const garments = await call("cutting/for_production", { id: production_id }, cookie);
  console.log(`Listed ${garments.length} garments in ${Math.round(performance.now() - listing)} ms.`);
  assert.equal(garments.filter((garment) => garment.flags.length === 20).length, 300);

  const { sheet_id, id } = garments[0];
  assert.equal((await call("cutting/doubtful_flags", { sheet_id, id }, cookie)).length, 20);
  await strike(sheet_id, "struck_out", cookie);
  const seen = await call("as_seen/outline", { id: sheet_id }, cookie);
  await call("deletion/delete_sheet", { id: sheet_id, seen }, cookie);
  assert.equal((await call("cast/list", { production_id }, cookie)).rows.length, 299);

  await listAndRemind(cookie);
  await listAndRemark(cookie);
  await mergeAll(cookie);
} finally {
  server.kill();
  await exited;
  rmSync(data, { recursive: true });
}
