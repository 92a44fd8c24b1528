#!/bin/sh
# Runs the commands in README.md's console blocks. Each has to exit with 0, and print what's shown.
set -eu

top=$(dirname "$0")/..
mkdir tmp
ln -s "$PROGRAM" tmp/main
cp -R "$top/example" example

sed -n '/^```console$/,/^```$/p' "$top/README.md" | grep -v '^```' > shown
sed -n 's/^\$ //p' shown > commands
while IFS= read -r command; do
  printf '$ %s\n' "$command"
  sh -c "$command" || { echo "$command: exit code $?" >&2; exit 1; }
done < commands > printed

diff shown printed
