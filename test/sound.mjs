#!/usr/bin/env node
// Listens to the built page in Chromium, which a page test has no way to do.
import assert from "node:assert/strict";
import { spawn } from "node:child_process";
import { once } from "node:events";
import fs from "node:fs";
import http from "node:http";
import os from "node:os";
import path from "node:path";
import { setTimeout as sleep } from "node:timers/promises";

const { SITE, CHROME_PATH } = process.env;
const server = http.createServer((request, response) => {
  const name = new URL(request.url, "http://127.0.0.1").pathname;
  const file = path.join(SITE, name === "/" ? "index.html" : name);
  if (!fs.existsSync(file)) return response.writeHead(404).end();
  response.setHeader("content-type", file.endsWith(".js") ? "text/javascript" : "text/html");
  response.end(fs.readFileSync(file));
});
await once(server.listen(0, "127.0.0.1"), "listening");

const profile = fs.mkdtempSync(path.join(os.tmpdir(), "unstir-"));
const flags = `--headless --no-sandbox --remote-debugging-pipe --enable-unsafe-webgpu
  --enable-features=Vulkan --use-vulkan=swiftshader --use-webgpu-adapter=swiftshader
  --use-angle=swiftshader --autoplay-policy=document-user-activation-required`.split(/\s+/);
const chromium = spawn(CHROME_PATH ?? "chromium", [...flags, `--user-data-dir=${profile}`], {
  stdio: ["ignore", "ignore", "ignore", "pipe", "pipe"],
  timeout: 300_000,
});

const waiting = [];
let unread = "";
chromium.stdio[4].on("data", text => {
  const messages = (unread + text).split("\0");
  unread = messages.pop();
  for (const message of messages.map(it => JSON.parse(it))) waiting[message.id]?.(message);
});

async function send(method, params, sessionId) {
  const { result, error } = await new Promise(resolve => {
    const id = waiting.push(resolve) - 1;
    chromium.stdio[3].write(JSON.stringify({ id, method, params, sessionId }) + "\0");
  });
  assert.ifError(error);
  return result;
}

// This runs in the page. A note has been heard once it has played to its end.
function listen() {
  window.heard = 0;
  const start = AudioScheduledSourceNode.prototype.start;
  AudioScheduledSourceNode.prototype.start = function (when) {
    this.addEventListener("ended", () => window.heard++);
    start.call(this, when);
    window.onNote?.(this.context);
  };

  // Drawing is slow without a real GPU.
  GPURenderPassEncoder.prototype.draw = GPURenderPassEncoder.prototype.drawIndexed = () => {};
}

async function openTab(address) {
  const { targetId } = await send("Target.createTarget", { url: "about:blank" });
  const { sessionId } = await send("Target.attachToTarget", { targetId, flatten: true });
  const tab = { send: (method, params) => send(method, params, sessionId) };
  tab.run = async expression =>
    (await tab.send("Runtime.evaluate", { expression, returnByValue: true })).result.value;
  tab.until = async condition => {
    for (let tries = 0; !(await tab.run(`Boolean(${condition})`)); tries++) {
      assert(tries < 1200, `it never came true that ${condition}`);
      await sleep(50);
    }
  };
  tab.shows = words => tab.until(`document.body.innerText.includes("${words}")`);
  tab.box = selector => tab.run(`document.querySelector("${selector}").getBoundingClientRect().toJSON()`);
  tab.touch = (type, ...touchPoints) => tab.send("Input.dispatchTouchEvent", { type, touchPoints });
  tab.close = () => send("Target.closeTarget", { targetId });

  // How many notes have been heard since this was last asked, given time for at least `due`.
  tab.notes = async due => {
    await tab.until(`heard >= ${due}`);
    await sleep(1500);
    return tab.run("[heard, heard = 0][0]");
  };

  await tab.send("Page.enable");
  await tab.send("Emulation.setTouchEmulationEnabled", { enabled: true });
  await tab.send("Page.addScriptToEvaluateOnNewDocument", { source: `(${listen})()` });
  await tab.send("Page.navigate", { url: `http://127.0.0.1:${server.address().port}${address}` });
  await tab.shows("Copy link");
  return tab;
}

async function tap(tab, selector) {
  const { x, y, width, height } = await tab.box(selector);
  await tab.touch("touchStart", { x: x + width / 2, y: y + height / 2 });
  await tab.touch("touchEnd");
}

// These are in the pot's units. Its box in the page shows `potSpan` of them across.
const potSpan = 2260;
const armLength = 175;
const yellowHub = { x: -336, y: 194 };

// Drags Sunflower Hotpot's yellow knob from one notch to another, and waits until that's saved.
async function dragYellow(tab, from, to) {
  const pot = await tab.box("#pot");
  const scale = Math.min(pot.width, pot.height) / potSpan;
  const knob = notch => ({
    x: pot.x + pot.width / 2 + (yellowHub.x + armLength * Math.sin((notch * Math.PI) / 6)) * scale,
    y: pot.y + pot.height / 2 + (yellowHub.y - armLength * Math.cos((notch * Math.PI) / 6)) * scale,
  });
  await tab.touch("touchStart", knob(from));
  for (let notch = from; notch !== to; ) await tab.touch("touchMove", knob((notch += Math.sign(to - from))));
  await sleep(1000);
  await tab.touch("touchEnd");
  await tab.until(`JSON.parse(localStorage["attempt/3"]).moves[0].notches === ${to}`);
}

const [click, chime, rattle] = [1, 2, 3];

async function firstDragOfResumedDish() {
  const first = await openTab("/?dish=3&seed=0");
  await tap(first, ".primary");
  await first.shows("0 of 3");
  await first.close();

  const tab = await openTab("/");
  await dragYellow(tab, 0, -9);
  await tab.notes(0);
  await dragYellow(tab, -9, -8);
  const notes = await tab.notes(0);
  assert(notes <= click, `one notch set off ${notes} clicks`);
  await dragYellow(tab, -8, -7);
  assert.equal(await tab.notes(click + chime), click + chime);
  await tab.shows("1 of 3");
  await tab.close();
}

// A script's events don't count as the player's, so the browser plays none of this dish's sounds.
async function everySoundThatIsHeldBack() {
  const tab = await openTab("/?dish=2&seed=0");
  await tab.run(`document.querySelector(".primary").click()`);
  for (const words of ["0 of 2", "1 of 2"]) {
    await tab.shows(words);
    await followHint(tab);
  }

  await tab.shows("Served!");
  await tap(tab, ".primary");
  await tab.shows("Stir it up");
  await tap(tab, ".primary");
  await tab.shows("0 of 3");
  assert.equal(await tab.notes(3 * rattle), 3 * rattle);

  // The browser stops the sound in the middle of a note, as for a phone call, and then lets it on.
  await tab.run("onNote = context => (onNote = null, (stopped = context).suspend())");
  await press(tab, "ArrowRight");
  await tab.until(`window.stopped && stopped.state !== "running"`);
  await tab.notes(0);
  await tab.run("stopped.resume().catch(() => {})");
  assert.equal(await tab.notes(0), 0);
  await press(tab, "ArrowLeft");
  assert.equal(await tab.notes(click), click);
  await tab.close();
}

// This needs a new browser, and leaves it as new.
async function soundThatIsTurnedOff() {
  const tab = await openTab("/?dish=3&seed=0");
  await tap(tab, "[aria-label=Sound]");
  await tap(tab, ".primary");
  await tab.shows("0 of 3");
  await dragYellow(tab, 0, -7);
  await tab.shows("1 of 3");
  assert.equal(await tab.notes(0), 0);
  await tap(tab, "[aria-label=Sound]");
  assert.equal(await tab.notes(0), 0);
  await press(tab, "ArrowDown");
  await tab.shows("blue");
  await press(tab, "ArrowRight");
  assert.equal(await tab.notes(click), click);
  await tab.run("localStorage.clear()");
  await tab.close();
}

function press(tab, key) {
  const event = `new KeyboardEvent("keydown", { key: "${key}", bubbles: true })`;
  return tab.run(`document.querySelector("main").dispatchEvent(${event})`);
}

async function followHint(tab) {
  await press(tab, "h");
  await tab.shows("Drag the");
  const [, notches, way] = (await tab.run("document.body.innerText")).match(/(\d+) notches (\w+)/);
  for (let k = 0; k < notches; k++) await press(tab, way === "clockwise" ? "ArrowRight" : "ArrowLeft");
}

try {
  await soundThatIsTurnedOff();
  await everySoundThatIsHeldBack();
  await firstDragOfResumedDish();
} finally {
  await Promise.all([once(chromium, "close"), send("Browser.close")]);
  server.close();
  fs.rmSync(profile, { recursive: true, maxRetries: 5 });
}
