// Runs the script of the manager's page against the built server, and checks what the page shows.
// The page, its script and its events all come from the server. Only the browser is a stand-in.
import assert from "node:assert/strict";
import { spawn } from "node:child_process";
import { once } from "node:events";
import { setTimeout as sleep } from "node:timers/promises";
import { isDeepStrictEqual } from "node:util";
import vm from "node:vm";

const address = path => new URL(path, process.env.URL);
let server;

async function startServer() {
  server = spawn(process.env.PROGRAM, { stdio: ["ignore", "pipe", "inherit"] });
  await once(server.stdout, "data");
}

async function killServer() {
  server.kill("SIGKILL");
  await once(server, "exit");
}

process.on("exit", () => server?.kill("SIGKILL"));
setTimeout(() => assert.fail("the test took over two minutes"), 120_000).unref();

async function post(path, body) {
  const headers = { "content-type": "application/json" };
  const response = await fetch(address(path), { method: "POST", headers, body: JSON.stringify(body) });
  assert.equal(response.status, 201, await response.text());
}

const deliver = (bin, wet_bushels, moisture) => post(`/bins/${bin}/deliveries`, { wet_bushels, moisture });
const withdraw = (bin, wet_bushels) => post(`/bins/${bin}/withdrawals`, { wet_bushels });

// The page's requests that the server has yet to answer.
const unanswered = new Set();

// What becomes of the page's new requests: they work, they fail, or nothing is ever heard of them.
const fates = ["works", "fails", "silent"];
const network = { newStreams: "works", reads: "works" };

// The page's timers run only when the test moves this clock. So a figure that appears while it's
// still was brought by an event.
const clock = {
  now: 0,
  timers: new Set(),

  setTimeout(run, ms) {
    const timer = { run, at: clock.now + ms };
    clock.timers.add(timer);
    return timer;
  },

  clearTimeout: timer => clock.timers.delete(timer),

  timeoutSignal(ms) {
    const controller = new AbortController();
    clock.setTimeout(() => controller.abort(), ms);
    return controller.signal;
  },

  // No time passes while the server is answering, however slow this machine is.
  async advance(ms) {
    const end = clock.now + ms;
    for (;;) {
      do await sleep(1); while (unanswered.size > 0);
      const [next] = [...clock.timers].sort((a, b) => a.at - b.at);
      clock.now = Math.min(next?.at ?? end, end);
      if (next?.at !== clock.now) return;
      clock.timers.delete(next);
      next.run();
    }
  },
};

// Unlike a browser's, this never reconnects by itself, since the page can't count on that.
class EventSource extends EventTarget {
  static CLOSED = 2;
  static open = new Set();
  readyState = 1;
  isSilent = false; // A silent stream passes on no events, and doesn't say that it has ended.
  #stop = new AbortController();

  constructor(path) {
    super();
    EventSource.open.add(this);
    this.isSilent = network.newStreams === "silent";
    unanswered.add(this);
    this.#read(path).catch(() => {}).then(() => {
      unanswered.delete(this);
      if (this.readyState !== EventSource.CLOSED && !this.isSilent) this.onerror?.();
    });
  }

  async #read(path) {
    if (network.newStreams === "fails") throw new Error("the stream was refused");
    const response = await fetch(address(path), { signal: this.#stop.signal });
    let unread = "";
    for await (const text of response.body.pipeThrough(new TextDecoderStream())) {
      const events = (unread + text).split("\n\n");
      unread = events.pop();

      // A browser drops an event that has no data line.
      for (const event of events.filter(event => /^data/m.test(event))) {
        unanswered.delete(this);
        if (this.isSilent) continue;
        this.dispatchEvent(new Event(event.match(/^event: ?(.*)$/m)?.[1] ?? "message"));
      }
    }
  }

  suffer(fate) {
    if (fate === "silent") this.isSilent = true;
    if (fate === "fails") this.#stop.abort();
  }

  close() {
    EventSource.open.delete(this);
    this.readyState = EventSource.CLOSED;
    this.#stop.abort();
  }
}

async function fetchWhole(path, options) {
  if (network.reads === "silent") await new Promise(done => options.signal?.addEventListener("abort", done));
  options.signal?.throwIfAborted();
  if (network.reads === "fails") throw new Error("the read was refused");

  const request = Symbol(path);
  unanswered.add(request);
  try {
    const reply = await fetch(address(path), options);
    return new Response(await reply.text(), { status: reply.status });
  } finally {
    unanswered.delete(request);
  }
}

class Element {
  textContent = "";
  children = [];
  insertCell() { return this.children[this.children.push(new Element()) - 1]; }
  replaceChildren(...children) { this.children = children; }
}

async function openPage() {
  const html = await (await fetch(address("/"))).text();
  const all = pattern => [...html.matchAll(pattern)].map(match => match[1]);
  const elements = new Map(all(/ id="(\w+)"/g).map(id => [id, new Element()]));
  const classes = new Set(all(/<body class="(\w+)"/g));
  const headings = all(/<th>(.*?)<\/th>/g);
  const page = {
    opened: [],
    onNextReply: null, // may delay or replace the reply to the page's next request
    status: () => [elements.get("status").textContent, ...classes],

    // Each cell is named by the heading that's above it.
    rows: () => elements.get("bins").children.map(row =>
      Object.fromEntries(row.children.map((cell, column) => [headings[column], cell.textContent]))),

    submit(value) {
      const event = new Event("submit", { cancelable: true });
      const [field] = all(/<input name="(\w+)"/g);
      Object.defineProperty(event, "target", { value: { [field]: { value } } });
      elements.get("ledger").onsubmit(event);
      assert.ok(event.defaultPrevented, "the form would leave the live screen");
    },
  };

  const script = await (await fetch(address(all(/<script src="(.*?)"/g)[0]))).text();
  vm.runInNewContext(script, {
    AbortSignal: { timeout: clock.timeoutSignal },
    EventSource,
    setTimeout: clock.setTimeout,
    clearTimeout: clock.clearTimeout,
    window: { open: path => page.opened.push(path) },
    document: {
      body: { classList: { toggle: (name, isOn) => classes[isOn ? "add" : "delete"](name) } },
      createElement: () => new Element(),
      getElementById: id => elements.get(id) ?? null,
    },
    async fetch(path, options) {
      const reply = await fetchWhole(path, options);
      const change = page.onNextReply ?? (reply => reply);
      page.onNextReply = null;
      return change(reply);
    },
  });

  return page;
}

// Waits up to 20 seconds for `read` to give what's expected.
async function becomes(read, expected, why) {
  for (let tries = 1; ; tries++) {
    try {
      return assert.deepEqual(read(), expected);
    } catch (error) {
      if (tries === 1000) throw new Error(why, { cause: error });
      await sleep(20);
    }
  }
}

const row = (name, moisture, dry, wet) =>
  ({ "Bin": name, "Moisture": moisture, "Dry bushels": dry, "Wet bushels": wet });

const live = ["Live"];
const stale = ["Reconnecting. These figures may be out of date.", "stale"];

await startServer();
await post("/bins", { name: "bin-10" });
await deliver("bin-10", 3000, 16);
await deliver("bin-10", 1000, 20);
const page = await openPage();
const lastRow = () => page.rows().at(-1);
const shows = (moisture, dry, wet, why) => becomes(lastRow, row("bin-10", moisture, dry, wet), why);

await shows("17.00%", "3,888.0", "4,000.0", "each figure is under its own heading");
assert.deepEqual(page.status(), live);

await post("/bins", { name: "bin-9" });
await becomes(
  page.rows,
  [row("bin-9", "empty", "0.0", "0.0"), row("bin-10", "17.00%", "3,888.0", "4,000.0")],
  "a new bin appears, in numeric order",
);

await withdraw("bin-10", 500);
await shows("17.00%", "3,402.0", "3,500.0", "a withdrawal appears");
await deliver("bin-10", 500.5, 13);
await shows("16.50%", "3,902.5", "4,000.5", "a delivery appears");

// The first read is held back until the page has had time to hear of a second load.
let release;
page.onNextReply = reply => new Promise(resolve => { release = () => resolve(reply); });
await withdraw("bin-10", 0.5);
await becomes(() => release !== undefined, true, "the page reads the bins");
await withdraw("bin-10", 1000);
await sleep(500);
release();
await sleep(200);
await shows("16.50%", "2,923.0", "3,000.0", "a slow answer doesn't replace a newer one");

page.onNextReply = () => new Response("{}", { status: 503 });
await withdraw("bin-10", 1000);
await becomes(page.status, stale, "a failed read marks the figures as stale");
await clock.advance(2000);
await shows("16.50%", "1,944.0", "2,000.0", "the page tries again after a failed read");
assert.deepEqual(page.status(), live);

// The server stays down for longer than the page waits, so its first retry fails too.
await killServer();
await becomes(page.status, stale, "a lost server marks the figures as stale");
await clock.advance(2500);
assert.deepEqual(page.status(), stale);
await startServer();
await deliver("bin-10", 2000, 0);
await clock.advance(2000);
await shows("8.25%", "3,944.0", "4,000.0", "the page catches up after a restart");
assert.deepEqual(page.status(), live);
await withdraw("bin-10", 3950);
await shows("8.25%", "0.0", "50.0", "a bin with grain and no dry bushels isn't shown as empty");
await withdraw("bin-10", 50);
await shows("empty", "0.0", "0.0", "the page goes on refreshing after a restart");

// A server that loses power closes nothing, so the page's stream just goes silent.
for (const stream of EventSource.open) stream.suffer("silent");
await killServer();
await clock.advance(30_000);
assert.deepEqual(page.status(), stale, "a silent server marks the figures as stale");
await startServer();
await deliver("bin-10", 100, 15);
await clock.advance(2000);
await shows("15.00%", "100.0", "100.0", "the page catches up after a silent restart");
assert.deepEqual(page.status(), live);

// Whatever the network does and whenever it starts, a load can't be missing from a "Live" page for
// over half a minute. Once the network is back, the page catches up and hears of loads at once.
let held = 100;
const trueRow = () => row("bin-10", "15.00%", held.toFixed(1), held.toFixed(1));
const isHonest = () => isDeepStrictEqual(page.status(), stale) || isDeepStrictEqual(lastRow(), trueRow());
const faults = fates.flatMap(openStream => fates.flatMap(newStreams => fates.flatMap(reads =>
  [0, 7000, 14_000].map(quietFor => ({ openStream, newStreams, reads, quietFor })))));

async function deliverOne() {
  // The clock waits for the event that this sends.
  for (const stream of EventSource.open) if (!stream.isSilent) unanswered.add(stream);
  await deliver("bin-10", 1, 15);
  held += 1;
}

for (const fault of faults) {
  const why = JSON.stringify(fault);
  await clock.advance(fault.quietFor);
  Object.assign(network, { newStreams: fault.newStreams, reads: fault.reads });
  for (const stream of EventSource.open) stream.suffer(fault.openStream);
  await deliverOne();
  await clock.advance(30_000);
  for (let second = 0; second < 20; second++) {
    await becomes(isHonest, true, `old figures aren't shown as "Live": ${why}`);
    await clock.advance(1000);
  }

  Object.assign(network, { newStreams: "works", reads: "works" });
  await clock.advance(30_000);
  assert.deepEqual([lastRow(), page.status()], [trueRow(), live], `the page catches up: ${why}`);
  await deliverOne();
  await becomes(lastRow, trueRow(), `the page hears of loads again: ${why}`);
  assert.equal(EventSource.open.size, 1, `the page keeps one stream: ${why}`);
}

for (let second = 0; second < 300; second++) {
  await clock.advance(1000);
  assert.deepEqual(page.status(), live, "a day with no loads isn't taken for a lost server");
}

const remove = async bin => assert.equal((await fetch(address(`/bins/${bin}`), { method: "DELETE" })).status, 204);
const names = () => page.rows().map(row => row.Bin);

await post("/bins", { name: "south" });
await becomes(names, ["bin-9", "bin-10", "south"], "another bin appears");
await remove("bin-9");
await becomes(names, ["bin-10", "south"], "a removed bin goes");
await remove("south");
await post("/bins", { name: "north" });
await becomes(names, ["bin-10", "north"], "a removal and an addition don't cancel out");

page.submit("2027-01");
assert.deepEqual(page.opened, ["/ledgers/2027-01"]);
assert.equal((await fetch(address(page.opened[0]))).status, 200);

await killServer();
process.exit(0);
