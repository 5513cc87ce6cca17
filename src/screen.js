// Keeps the table in screen.html up to date from /live.
const bushels = new Intl.NumberFormat("en-US", { minimumFractionDigits: 1 });
const byName = new Intl.Collator("en-US", { numeric: true });

function rowFor(bin) {
  const row = document.createElement("tr");
  const moisture = bin.moisture === null ? "empty" : `${bin.moisture.toFixed(2)}%`;
  const cells = [bin.name, moisture, bushels.format(bin.dry_bushels), bushels.format(bin.wet_bushels)];
  for (const text of cells) row.insertCell().textContent = text;
  return row;
}

function showStatus(isLive) {
  document.body.classList.toggle("stale", !isLive);
  document.getElementById("status").textContent =
    isLive ? "Live" : "Reconnecting. These figures may be out of date.";
}

function connect() {
  const events = new EventSource("/live");
  events.addEventListener("bins", event => {
    const bins = JSON.parse(event.data).bins.sort((a, b) => byName.compare(a.name, b.name));
    document.getElementById("bins").replaceChildren(...bins.map(rowFor));
    showStatus(true);
  });

  // A browser stops retrying after an error status, so this retries by itself.
  events.onerror = () => {
    events.close();
    showStatus(false);
    setTimeout(connect, 2000);
  };
}

document.getElementById("ledger").onsubmit = event => {
  event.preventDefault();
  window.open(`/ledgers/${event.target.month.value}`);
};

connect();
