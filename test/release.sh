#!/bin/sh
# Releases separate programs that add the package, as README.md says to. It runs in the package's
# folder.
set -eu

package=$PWD
work=$(mktemp -d)
trap 'rm -rf "$work"' EXIT
cd "$work"
stet new app tool empty > log 2>&1 || { cat log; exit 1; }
cd app
stet add "$package" local/movable_parts > ../log 2>&1 || { cat ../log; exit 1; }
failures=0

complain() {
  echo "$1"
  cat ../log
  failures=$((failures + 1))
}

# Releases src/main.stet, which then has to print what it prints when it's simply run.
release() {
  rm -rf out proofs ../printed
  stet release > ../log 2>&1 || { complain "can't release $1:"; return; }
  out/main > ../printed
  stet run 2> ../log | cmp -s - ../printed || complain "$1 prints something else once it's released"
}

expect_printed() {
  [ ! -f ../printed ] || [ "$(cat ../printed)" = "$1" ] || complain "expected it to print: $1"
}

awk '/^```$/ { exit } is_code; /^```stet$/ { is_code = 1 }' "$package/README.md" > src/main.stet
release "README.md's first example"
expect_printed "can't take car: car.engine.valve was taken (by Ann)
present"

cat > src/main.stet <<'END'
import local/movable_parts { PartMap, Shape }

fn main() {
  var parts = PartMap<Int>.new()
  parts.declare("car", Shape.solid(), 1)
  Console.print("{parts.join(parts.save())}")
}
END
release "a program that joins"
expect_printed false

sed 's#^import movable_parts#import local/movable_parts#' "$package/demo/main.stet" > src/main.stet
release "a copy of the demo"

[ "$failures" = 0 ]
