#!/bin/sh
# Runs README.md's first example, and checks that it prints and saves what README.md says.
set -eux

readme=$(dirname "$0")/../README.md

example=$(grep -m 1 '^    tmp/main ' "$readme")
printed=$("$PROGRAM" ${example#*tmp/main})
grep -qxF "    $printed" "$readme"
test "$(cd puzzle && echo *)" = 'key.svg strips-1.svg strips-2.svg worksheet.svg'
