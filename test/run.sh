#!/bin/sh
# Tests the output and exit codes of the built program, $PROGRAM. It runs in an empty folder.
set -eu

# Runs a command, saves what it prints in the files out and err, and checks its exit code.
expect_exit() {
  expected_code=$1
  shift
  code=0
  "$@" > out 2> err || code=$?
  if [ "$code" != "$expected_code" ]; then
    echo "$*: expected exit code $expected_code, but got $code: $(cat err)"
    exit 1
  fi
}

expect_text() {
  grep -qF -- "$2" "$1" || { echo "expected '$2' in $1, but got: $(cat "$1")"; exit 1; }
}

expect_exit 0 "$PROGRAM" first --seed 5 --beams 12 --overlap 8 --year 2026
expect_text out 'puzzle no. 5-12-8'
expect_exit 0 "$PROGRAM" again/deeper --seed 5 --beams 12 --overlap 8 --year 2026
diff -r first again/deeper

# These are the key and the strips as they were before there was an --oak.
cat first/key.svg first/strips-*.svg | cksum > sum
expect_text sum '904494169 288587'

# And these as they were before there was a --rings.
expect_exit 0 "$PROGRAM" ancient --seed 5 --oak 101 --year 2026
cat ancient/key.svg ancient/strips-*.svg | cksum > sum
expect_text sum '4183165498 168097'

cksum first/worksheet.svg ancient/worksheet.svg > sum
expect_text sum '1494305864 12940 first'
expect_text sum '4237690181 12812 ancient'

expect_exit 0 timeout 10 "$PROGRAM" largest --seed 9223372036854775807 --beams 12 --overlap 8 --oak 400 --year 1000
expect_text out 'strips-4.svg'

expect_exit 0 timeout 10 "$PROGRAM" longest --seed 9223372036854775807 --beams 12 --overlap 8 --oak 400 --rings 54 --year 1000
expect_text out '400-r54'

# These seeds' first weather is a dead end.
expect_exit 0 timeout 10 "$PROGRAM" stuck --seed 67174 --beams 12 --overlap 8 --rings 54 --year 2026
expect_text out 'Saved Otterwick, puzzle no. 67174-12-8-r54: worksheet.svg, strips-1.svg, strips-2.svg, strips-3.svg, key.svg'
expect_exit 0 timeout 10 "$PROGRAM" stuck --seed 498567 --beams 12 --overlap 8 --rings 25 --year 2026
expect_text out 'Saved Ferngate, puzzle no. 498567-12-8-r25: worksheet.svg, strips-1.svg, strips-2.svg, strips-3.svg, key.svg'

# This one's takes 1,111 replacements, so starting again after 1,000 would change its rings.
expect_exit 0 "$PROGRAM" slow --seed 13254 --beams 12 --overlap 8 --rings 25 --year 2026
cat slow/key.svg slow/strips-*.svg | cksum > sum
expect_text sum '1143524837 154459'

# A link isn't followed out of the folder, and a pipe isn't waited for.
mkdir linked piped
ln -s ../first/key.svg linked/key.svg
mkfifo piped/strips-4.svg
for path in linked/key.svg piped/strips-4.svg; do
  expect_exit 1 timeout 10 "$PROGRAM" "${path%/*}"
  expect_text err "\"$path\" isn't a puzzle's page"
  test "$(ls -A "${path%/*}")" = "${path#*/}"
done

expect_exit 2 "$PROGRAM" refused --beams 13
expect_text err '--beams'
test ! -e refused

expect_exit 0 "$PROGRAM" --help
expect_text out usage
expect_text out '--rings N'
expect_text out 'desk --rings 25'
