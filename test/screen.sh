#!/bin/sh
# Runs screen.mjs, which needs Node 18 or later under the name that Debian gives it.
if ! command -v nodejs >/dev/null; then
  echo "nodejs isn't installed, so the manager's page wasn't run" >"$SKIP_FILE"
  exit 0
fi

exec nodejs "$(dirname "$0")/screen.mjs"
