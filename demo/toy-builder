#!/bin/sh
# toy-builder FROM TO: copies FROM to TO whenever it changes, and fails if it contains "oops".
set -eu
test -e "$1" || echo hello > "$1"
seen=
while sleep 0.1; do
  modified=$(stat -c %y "$1")
  test "$modified" != "$seen" || continue
  seen=$modified
  echo "Compiling $1"
  sleep 1
  if grep -q oops "$1"; then
    echo "Error: $1 says oops"
  else
    cp "$1" "$2"
    echo "Wrote $2"
  fi
done
