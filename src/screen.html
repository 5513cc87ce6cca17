<!doctype html>
<html lang="en">
<meta charset="utf-8">
<meta name="viewport" content="width=device-width, initial-scale=1">
<title>Grain bins</title>
<style>
  body { font: 1.2rem system-ui, sans-serif; max-width: 56rem; margin: 2rem auto; padding: 0 1rem; }
  table { width: 100%; margin: 1.5rem 0; border-collapse: collapse; font-variant-numeric: tabular-nums; }
  th, td { padding: .5rem .75rem; border-bottom: 1px solid #ccc; text-align: right; }
  th:first-child, td:first-child { text-align: left; }
  input, button { font: inherit; }
  #status { color: #17692c; }
  .stale #status { color: #b00020; font-weight: bold; }
  .stale table { opacity: .4; }
</style>
<body class="stale">
  <h1>Grain bins</h1>
  <p id="status" role="status">Connecting…</p>
  <table>
    <thead>
      <tr><th>Bin</th><th>Moisture</th><th>Dry bushels</th><th>Wet bushels</th></tr>
    </thead>
    <tbody id="bins"></tbody>
  </table>
  <form id="ledger">
    <label>Ledger for <input name="month" type="month" pattern="\d{4}-\d{2}" placeholder="YYYY-MM" required></label>
    <button>Download</button>
  </form>
  <script src="/screen.js"></script>
</body>
</html>
