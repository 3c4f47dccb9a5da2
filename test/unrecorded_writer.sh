#!/bin/sh
# The gate doesn't run slow/many_losses.py, so this catches the record that would break it.
cd "$(dirname "$0")/.." || exit
if grep -l "^program slow/" saved/*.saved; then
  echo "That records slow/large_mutual.stet. If it hasn't shipped, delete it and saved/slow/,"
  echo "and run: stet accept src/main.stet"
  exit 1
fi
