#!/bin/sh
# Releases a program whose own claim rests on the package's. Those then have to be proved again for
# its tags, without proofs/found, which takes minutes. Run it in the package's folder.
set -eu

package=$PWD
work=$(mktemp -d)
trap 'rm -rf "$work"' EXIT
cd "$work"
stet new app tool empty > /dev/null
cd app
stet add "$package" local/movable_parts

cat > src/main.stet <<'END'
import local/movable_parts { PartMap, Shape }

pub data Place { file: Text, position: F64 }

fn use_car(edit parts: PartMap<Place>, tag: Place) {
  claim if succeeds { not parts.is_declared(["car"]) }

  parts.declare("car", Shape.of(["radio"]), tag)
  start = parts.save()
  parts.lend(["car"], :shared, tag)
  parts.upgrade(["car"])
  parts.return_loan(["car"])
  parts.take(["car"], tag)
  parts.refill(["car", "radio"])
  parts.join(start)
  _ = (parts.status(["car"]), parts.entries(), parts.holds())
  _ = (parts.why_not_take(["car"]), parts.why_not_lend(["car"], :shared))
  parts.go_back(start)
  parts.discard(start)
  parts.remove("car")
}

fn main() {
  var parts = PartMap<Place>.new()
  use_car(edit parts, Place { file: "a", position: 1.5 })
}
END
stet release
out/main
