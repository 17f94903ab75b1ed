#!/bin/sh
# Runs the commands in README.md's example, and compares their output with what's shown there.
set -e

project=$(dirname "$0")/..
cp -r "$project/example" .
mkdir tmp
ln -s "$PROGRAM" tmp/main

awk '/^```/ { inside = ($0 == "```console"); next } inside' "$project/README.md" > shown
grep -q '^\$ tmp/main apply' shown
sed -n 's/^\$ //p' shown | while read -r command; do
  echo "\$ $command"
  sh -c "$command" < /dev/null
done > seen
diff shown seen
