#!/bin/sh
# Runs test/run.stet with 500 drivers, counting the coordinator. That's too slow for the gate,
# and so is waiting for the minute to turn before the server's restart.
set -e
cd "$(dirname "$0")/.."
stet build
stet build test/run.stet -o tmp/run
top=$PWD
folder=$(mktemp -d)
trap 'rm -r "$folder"' EXIT
cd "$folder"
port=${PORT:-18080}
export VOLUNTEERS=499 RESTARTS_NEXT_MINUTE=true
PROGRAM="$top/tmp/main" PORT=$port URL="http://127.0.0.1:$port" "$top/tmp/run" 2>log ||
  { tail log; exit 1; }
