#!/bin/sh
# Adds the package to a new project, and releases a program that has its own type of symbol.

set -e
package=$PWD
project=$(mktemp -d)
trap 'rm -rf "$project"' EXIT
cd "$project"

fail() {
  echo "$1"
  cat log
  exit 1
}

stet new . tool empty > log 2>&1 || fail "couldn't make a project"
stet add "$package" stage/follow > log 2>&1 || fail "couldn't add the package"
if grep -q panic log; then fail "the user was warned of panics"; fi
if grep -q terminate log; then fail "the user was warned of loops that may not end"; fi

rm -f src/*.tests
cat > src/main.stet <<'END'
import stage/follow { Cue, Follower, Likeness, Script }

data Chord { notes: List<Int>, loudness: F64 }

fn likeness(written: Chord, observed: Chord) -> Likeness {
  if written.notes != observed.notes { return 0.0 }
  1.0 - min((written.loudness - observed.loudness).abs(), 0.5)
}

fn main() {
  chord = Chord { notes: [60, 64, 67], loudness: 0.8 }
  script = Script<Chord> { symbols: [chord], cues: [Cue { at: 0, name: "lights" }] }
  var follower = Follower(script, likeness)
  _ = follower.place(0)
  for cue in follower.observe(chord, 0s).due() { Console.print(cue.name) }
}
END

stet release > log 2>&1 || fail "couldn't release a program that uses the package"
if grep -q '^Proved' log; then fail "the user had to prove the package's claims again"; fi
[ "$(out/main)" = lights ] || fail "the cue didn't fire"
