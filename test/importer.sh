#!/bin/sh
# Releases the demo as a project of its own. A `must` line, or a `proved require` on a public call,
# can pass in this package and still stop a user's release.
set -eu

package=$PWD
project=$(mktemp -d)
trap 'rm -rf "$project"' EXIT
cd "$project"

mkdir src
cp "$package/package.stet" .
sed 's|^import chunkarena|import local/chunkarena|' "$package/demo/main.stet" > src/main.stet
stet add "$package" local/chunkarena
stet release
