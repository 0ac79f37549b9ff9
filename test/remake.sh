#!/bin/sh
# Follows README.md and --help, as a teacher would who has kept the strips and lost the key.
set -eux

readme=$(dirname "$0")/../README.md

# This is what --seed 7 made during 2026.
"$PROGRAM" kept --seed 7 --year 2025
grep -qF 'puzzle no. 7-6-10' kept/strips-1.svg
grep -qF 'Ring 0 grew in 2025' kept/strips-1.svg
grep -qF 'The town began in 1800' kept/key.svg

example=$(grep '^    tmp/main again ' "$readme")
"$PROGRAM" ${example#*tmp/main}
diff -r kept again

"$PROGRAM" --help | grep 'again.*--year.*living oak'
