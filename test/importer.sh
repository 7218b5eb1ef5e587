#!/bin/sh
# Adds the package to a new program, and runs the README's example there. That program has no claims
# of its own, so if it proves any, the package has made its own proofs an importer's job.
set -eu

package=$PWD
app=$(mktemp -d)
trap 'rm -rf "$app"' EXIT

stet new "$app" tool empty
cd "$app"
stet add "$package" freight/ladders
sed -n '/^```stet$/,/^```$/p' "$package/README.md" | grep -v '^```' > src/main.stet

verdict=$(stet prove 2>&1) || { echo "$verdict"; exit 1; }
if echo "$verdict" | grep '^Proved'; then
  echo "an importer has to prove the package's claims: is there a proved require on a pub function?"
  exit 1
fi

printed=$(stet run)
if [ "$printed" != "route 7, bid row 0: 340000 t at 2410" ]; then
  echo "the README's example printed: $printed"
  exit 1
fi
