#!/bin/sh
# Runs the built program, $PROGRAM, with real files, signals and Python. It starts in an empty folder.
set -eu

# wait_for TEST...: waits up to 30 seconds for the test to pass.
wait_for() {
  for _ in $(seq 300); do
    if "$@"; then return; fi
    sleep 0.1
  done
  echo "still not true: $*"
  cat log out/*.json
  exit 1
}

# has_table FORECAST MHZ
has_table() { tr -d ' \n' 2> /dev/null < out/cpu0.json | grep -qF "\"forecast\":$1,\"mhz\":$2,"; }

# add_reading CELSIUS: writes to a log that stays open.
minute=10
add_reading() {
  minute=$((minute + 1))
  echo "cpu0,$1,2020-01-01T00:$minute:00Z" >&3
}

mkdir lab out
cat > policy.json <<'END'
{"ladder_mhz": [1200, 1800, 2400, 3000], "band_width": 5, "limits": {"release": 75, "throttle": 85}}
END
echo '{"intercept": 1, "coefficients": [-1, 2]}' > lab/weights-1.json
mkfifo lab/pipe.csv lab/weights-pipe.json out/pipe.json

"$PROGRAM" --watch lab --tables out --policy policy.json 2> log &
daemon=$!
trap 'kill $daemon 2> /dev/null || true' EXIT
exec 3> lab/soak.csv

# The core is throttled before it gets hot, and held while it's between its limits.
add_reading 70
wait_for has_table 71.00 3000
add_reading 80
wait_for has_table 91.00 1800
add_reading 79
wait_for has_table 79.00 1800

# Retrained weights land beside the old ones.
echo '{"intercept": 2, "coefficients": [0, 0, 1]}' > lab/weights-2.json
wait_for has_table 81.00 1800

# Damaging their file doesn't bring the older weights back.
echo 'damaged' > lab/weights-2.json
wait_for grep -q 'weights-2.json.*not using these weights.*JSONDecodeError' log
add_reading 70
wait_for has_table 72.00 3000

# A link that leads out of the folder is refused, and doesn't stop the daemon.
echo '{"intercept": 0, "coefficients": [1]}' > outside.json
ln -s ../outside.json lab/weights-3.json
wait_for grep -q 'weights-3.json.*not using these weights' log
add_reading 71
wait_for has_table 73.00 3000

kill -TERM $daemon
wait $daemon
trap - EXIT
