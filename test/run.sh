#!/bin/sh
# Tests the output and exit codes of the built program, $PROGRAM. It runs in an empty folder.
set -eu

# Runs a command, saves what it prints in the files out and err, and checks its exit code.
expect_exit() {
  expected_code=$1
  shift
  code=0
  "$@" > out 2> err || code=$?
  if [ "$code" != "$expected_code" ]; then
    echo "$*: expected exit code $expected_code, but got $code: $(cat err)"
    exit 1
  fi
}

expect_text() {
  grep -qF -- "$2" "$1" || { echo "expected '$2' in $1, but got: $(cat "$1")"; exit 1; }
}

expect_exit 0 "$PROGRAM" first --seed 5 --beams 12 --overlap 8 --year 2026
expect_text out 'puzzle no. 5-12-8'
expect_exit 0 "$PROGRAM" again/deeper --seed 5 --beams 12 --overlap 8 --year 2026
diff -r first again/deeper

expect_exit 0 timeout 10 "$PROGRAM" largest --seed 9223372036854775807 --beams 12 --overlap 8 --oak 400 --year 1000
expect_text out 'strips-4.svg'

expect_exit 0 timeout 10 "$PROGRAM" class/group-1/puzzle --seed 9223372036854775807 --beams 12 --overlap 8 --oak 400 --rings 54 --year 1000
expect_text out 'Saved Alderbury, puzzle no. 9223372036854775807-12-8-400-r54: worksheet.svg, strips-1.svg, strips-2.svg, strips-3.svg, strips-4.svg, key.svg'

# These seeds' first weather is a dead end.
expect_exit 0 timeout 10 "$PROGRAM" stuck --seed 67174 --beams 12 --overlap 8 --rings 54 --year 2026
expect_text out 'Saved Otterwick, puzzle no. 67174-12-8-r54: worksheet.svg, strips-1.svg, strips-2.svg, strips-3.svg, key.svg'
expect_exit 0 timeout 10 "$PROGRAM" stuck --seed 498567 --beams 12 --overlap 8 --rings 25 --year 2026
expect_text out 'Saved Ferngate, puzzle no. 498567-12-8-r25: worksheet.svg, strips-1.svg, strips-2.svg, strips-3.svg, key.svg'

# Takes a puzzle's options, the cksum of its key and strips, and the cksum of its worksheet.
pin() {
  expect_exit 0 "$PROGRAM" pinned $1
  cat pinned/key.svg pinned/strips-*.svg | cksum > sum
  cksum < pinned/worksheet.svg >> sum
  printf '%s\n' "$2" "$3" | diff - sum || { echo "the pages of $1 have changed"; exit 1; }
}

# A printed puzzle can always be made again, so no change may alter these puzzles' strips or answers.
# Guards a young oak and beams of varied lengths, whose strips have the plain top line.
pin '--seed 5 --beams 12 --overlap 8 --year 2026' '904494169 288587' '1494305864 12940'

# Guards an ancient oak's pieces, their tabs and their fitted top lines, and the key's break.
pin '--seed 5 --oak 101 --year 2026' '4183165498 168097' '4237690181 12812'

# Guards the two top lines of short strips, and the higher limit on a young oak's first try. That
# try takes 1,111 replacements here, so the usual limit would cut it short.
pin '--seed 13254 --beams 12 --overlap 8 --rings 25 --year 2026' '1143524837 154459' '2044200518 12961'

# Guards the search's usual limit of 1,000 replacements, which this ancient oak's first try reaches.
pin '--seed 398 --beams 12 --overlap 8 --oak 352 --year 1000' '1430411606 386661' '1460501224 13306'

# Guards the higher limit of 20,000, which this young oak's first try reaches, and the fitted top
# line of long strips with --rings.
pin '--seed 67174 --beams 12 --overlap 8 --rings 54 --year 2026' '4221289202 302319' '2266677703 12961'

# A link isn't followed out of the folder, and a pipe isn't waited for.
mkdir linked piped
ln -s ../first/key.svg linked/key.svg
mkfifo piped/strips-4.svg
for path in linked/key.svg piped/strips-4.svg; do
  expect_exit 1 timeout 10 "$PROGRAM" "${path%/*}"
  expect_text err "\"$path\" isn't a puzzle's page"
  test "$(ls -A "${path%/*}")" = "${path#*/}"
done

# If its output can't be written, the pages are still saved.
expect_exit 101 sh -c '"$PROGRAM" unheard --seed 5 --beams 12 --overlap 8 --year 2026 >&-'
diff -r first unheard

expect_exit 2 "$PROGRAM" refused --beams 13
expect_text err '--beams'
test ! -e refused

expect_exit 0 "$PROGRAM" --help
expect_text out usage
expect_text out '--rings N'
expect_text out 'desk --rings 25'
