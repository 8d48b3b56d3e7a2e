#!/bin/sh
# Runs each case of memory/main.stet in a process of its own, and fails if any of them does.
set -e
stet build test/memory/main.stet -o tmp/memory
positions=$(tmp/memory)
status=0
for position in $positions; do
  tmp/memory "$position" || status=1
done
exit $status
