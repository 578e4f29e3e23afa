#!/bin/sh
# Runs the built program, $PROGRAM, on the examples. It starts in an empty folder.
set -eu
examples=$(dirname "$0")/../examples

# Runs the program, saves what it prints in the files out and err, and checks its exit code.
expect_exit() {
  expected_code=$1
  shift
  code=0
  "$PROGRAM" "$@" > out 2> err || code=$?
  if [ "$code" != "$expected_code" ]; then
    echo "$*: expected exit code $expected_code, but got $code: $(cat out err)"
    exit 1
  fi
}

expect_text() {
  grep -q -- "$2" "$1" || { echo "expected '$2' in $1, but got: $(cat "$1")"; exit 1; }
}

expect_exit 0 "$examples/semi.vehicle" "$examples/hillside.farm"
expect_text out '^PASS'

# Almost any change to which plans are kept would move these counts.
expect_text out '^Of 2,352,400 steering plans tried, 163,636 drove'

# The same files always give the same report.
mv out first
expect_exit 0 "$examples/semi.vehicle" "$examples/hillside.farm"
diff first out

# The README's example with an exit.
expect_exit 0 "$examples/semi.vehicle" "$examples/dairy-loop.farm"
expect_text out '^It stops after 66.5 m, and is out by west road after 100.2 m more.$'
expect_text out '^   1. north gatepost at -9.0,-1.2, by 0.08 m, to -9.0,-1.1, both ways$'
expect_text out '^   2. south gatepost at -9.0,-4.4, by 0.08 m, to -9.0,-4.5, both ways$'

# The built program's lanes agree with the plain version throughout a whole search.
expect_exit 1 "$examples/semi.vehicle" "$examples/old-gate.farm" --cross-check
expect_text out '^   2. west gatepost at -1.8,4.0, by 0.38 m, to -2.2,4.1 (struck)$'
expect_exit 1 "$examples/drawbar.vehicle" "$examples/old-gate.farm" --cross-check --svg gate.svg
expect_text out '%.* gatepost$'
expect_text out '^Of 1,299,968 steering plans tried, 144,521 drove'
python3 -c 'import xml.dom.minidom; xml.dom.minidom.parse("gate.svg")'

# Attempts run side by side, and the report is the same on one core.
expect_exit 1 "$examples/semi.vehicle" "$examples/old-gate.farm" --effort 3
expect_text out '^Of 6,841,328 steering plans tried, 652,141 drove'
mv out first
export STET_CORES=1
expect_exit 1 "$examples/semi.vehicle" "$examples/old-gate.farm" --effort 3
diff first out

expect_exit 2 "$examples/semi.vehicle" missing
expect_text err 'no such file or folder'
