#!/bin/sh
# Releases the demo as a project of its own. A `must` line, or a `proved require` on a public call,
# can pass in this package and still stop a user's release. So can comparing two handles.
set -eu

package=$PWD
project=$(mktemp -d)
trap 'rm -rf "$project"' EXIT
cd "$project"

mkdir src
cp "$package/package.stet" .
sed 's|^import chunkarena|import local/chunkarena|' "$package/demo/main.stet" > src/main.stet
cat > src/main.tests <<'END'
test "an importer can compare handles" {
  var region = Region.new(8, 16), other = Region.new(8, 16, tag: 1)
  (a, b, foreign) = (region.open(), region.open(), other.open())
  arenas = [a, b, foreign]
  expect arenas.map(arena => arena == a) == [true, false, false]

  tea = region.store(a, "tea")
  objects = [tea, region.store(a, "tea"), region.store(b, "tea"), other.store(foreign, "tea")]
  expect objects.map(object => object == tea) == [true, false, false, false]

  region.empty(a)
  later = region.store(a, "tea")
  expect later.offset == tea.offset and later != tea
}
END
stet add "$package" local/chunkarena
stet release
