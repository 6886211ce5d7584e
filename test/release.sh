#!/bin/sh
# Releases separate programs that add the package, as README.md says to. It runs in the package's
# folder.
set -eu

package=$PWD
work=$(mktemp -d)
trap 'rm -rf "$work"' EXIT
cd "$work"
stet new app tool empty > log 2>&1 || { cat log; exit 1; }
cd app
stet add "$package" local/movable_parts > ../log 2>&1 || { cat ../log; exit 1; }
failures=0

complain() {
  echo "$1"
  cat ../log
  failures=$((failures + 1))
}

# Releases src/main.stet, which then has to print what it prints when it's simply run. It mustn't
# prove any of the package's claims, since a proof that's found for one tag may not be for another.
release() {
  rm -rf out proofs ../printed
  stet release > ../log 2>&1 || { complain "can't release $1:"; return; }
  if grep -q '^Proved .* claim' ../log; then complain "releasing $1 needs proofs:"; fi
  out/main > ../printed
  stet run 2> ../log | cmp -s - ../printed || complain "$1 prints something else once it's released"
}

expect_printed() {
  [ ! -f ../printed ] || [ "$(cat ../printed)" = "$1" ] || complain "expected it to print: $1"
}

release_example() {
  awk -v wanted="$1" '/^```$/ { is_code = 0 } is_code; /^```stet$/ { is_code = ++seen == wanted }' \
    "$package/README.md" > src/main.stet
  release "README.md's example $1"
}

release_example 1
expect_printed "can't take car: car.engine.valve was taken (by Ann)
present"

release_example 2
expect_printed "maybe_taken
lent(shared)"

cat > src/main.stet <<'END'
import local/movable_parts { PartMap, Shape }

fn main() {
  var parts = PartMap<Int>.new()
  parts.declare("car", Shape.solid(), 1)
  Console.print("{parts.join(parts.save())}")
}
END
release "a program that joins"
expect_printed false

sed 's#^import movable_parts#import local/movable_parts#' "$package/demo/main.stet" > src/main.stet
release "a copy of the demo"

# Writes a program whose tags have type $1 and value $2, and that makes the calls in $3.
write_program() {
  cat > src/main.stet <<END
import local/movable_parts { PartMap, Shape }

pub data Place { file: Text, line: Int }
pub type Tree = leaf | node(List<Tree>)

fn main() {
  tag: $1 = $2
  var parts = PartMap<$1>.new()
  parts.declare("car", Shape.of(["radio"]), tag)
$(echo "$3" | sed 's/.*/  { & } catch _ { Console.print("failed") }/')
  Console.print("{parts.has(["car"])}")
}
END
}

calls='parts.declare("car", Shape.solid(), tag)
parts.take(["car"], tag)
parts.refill(["car", "radio"])
parts.lend(["car"], :shared, tag)
parts.upgrade(["car"])
parts.return_loan(["car"])
_ = parts.why_not_take(["car"])
_ = parts.why_not_lend(["car"], :shared)
_ = parts.status(["car"])
_ = parts.entries()
_ = parts.holds()
parts.go_back(parts.save())
parts.join(parts.save())
parts.discard(parts.save())
parts.remove("car")'

: > ../log
write_program Int 1 "$calls"
for name in $(sed -n 's/^pub fn PartMap\.\([a-z_]*\).*/\1/p' "$package"/*.stet); do
  grep -q "\.$name(" src/main.stet || complain "no program here calls $name"
  grep -q "\.$name(" "$package/proved.stet" || complain "proved.stet leaves out the guards of $name"
done

# What a release has to prove can depend on which calls are left out, so each is also made alone.
while read -r call; do
  write_program Int 1 "$call"
  release "a program that calls $call" < /dev/null
done <<END
$calls
END

while IFS='|' read -r type value; do
  write_program "$type" "$value" "$calls"
  release "a program with tags of type $type" < /dev/null
done <<'END'
Text|"L1"
F64|0.0 / 0.0
()|()
(Int, Text)?|none
Place|Place { file: "a", line: 1 }
Tree|:node([:leaf])
Map<Text, F64>|Map()
PartMap<Int>|PartMap.new()
END

[ "$failures" = 0 ]
