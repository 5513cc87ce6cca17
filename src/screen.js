// Keeps the table in screen.html up to date, by reading the bins whenever /live says they changed.
const bushels = new Intl.NumberFormat("en-US", { minimumFractionDigits: 1 });
const byName = new Intl.Collator("en-US", { numeric: true });

function rowFor(bin) {
  const row = document.createElement("tr");
  const moisture = bin.moisture === null ? "empty" : `${bin.moisture.toFixed(2)}%`;
  const cells = [bin.name, moisture, bushels.format(bin.dry_bushels), bushels.format(bin.wet_bushels)];
  for (const text of cells) row.insertCell().textContent = text;
  return row;
}

function showStatus(isLive) {
  document.body.classList.toggle("stale", !isLive);
  document.getElementById("status").textContent =
    isLive ? "Live" : "Reconnecting. These figures may be out of date.";
}

async function readBins() {
  const response = await fetch("/bins", { cache: "no-store", signal: AbortSignal.timeout(10000) });
  if (!response.ok) throw new Error(`GET /bins answered ${response.status}`);
  return (await response.json()).bins.sort((a, b) => byName.compare(a.name, b.name));
}

// A connection can die without closing, and a script can't see the server's pings. So a stream
// that has brought nothing for this long is replaced, and a new one has this long to bring figures.
const patienceMs = 15000;

function connect() {
  const events = new EventSource("/live");
  let isOver = false;
  let deadline = setTimeout(retry, patienceMs);

  function close() {
    isOver = true;
    clearTimeout(deadline);
    events.close();
  }

  // A browser stops retrying after an error status, so this retries by itself.
  function retry() {
    if (isOver) return;
    close();
    showStatus(false);
    setTimeout(connect, 2000);
  }

  async function refresh() {
    if (isOver) return;
    const bins = await readBins();
    if (isOver) return;
    document.getElementById("bins").replaceChildren(...bins.map(rowFor));
    showStatus(true);
    clearTimeout(deadline);
    deadline = setTimeout(() => { close(); connect(); }, patienceMs);
  }

  // Reads take turns, so that a slow answer can't replace a newer one.
  let reading = Promise.resolve();
  events.addEventListener("changed", () => { reading = reading.then(refresh).catch(retry); });
  events.onerror = retry;
}

document.getElementById("ledger").onsubmit = event => {
  event.preventDefault();
  window.open(`/ledgers/${event.target.month.value}`);
};

connect();
