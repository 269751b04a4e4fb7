#!/bin/sh
# Adds the package to a new project, and runs README.md's examples there. A user's check knows less
# than `stet prove` does here, so a loop that only a claim shows to end would fail for them alone.
set -eu

package=$PWD
folder=$(mktemp -d)
trap 'rm -rf "$folder"' EXIT
cd "$folder"
stet new user tool empty >/dev/null
cd user

if ! stet add "$package" local/turnpath >../added 2>&1 || grep -qE 'panic|terminate' ../added; then
  cat ../added
  exit 1
fi

rm -f src/main.tests

# Takes the example's number, and some words that it should print.
run_example() {
  awk -v wanted="$1" '/^```/ { inside = $0 == "```stet" && ++seen == wanted; next } inside' \
    "$package/README.md" >src/main.stet
  stet prove
  stet run src/main.stet | grep "$2"
}

run_example 1 'keys are enough'
run_example 2 'leans by 0.0 degrees'
run_example 3 '21 keys, 30 seconds apart'
run_example 4 '2, 5, 3] keys'

# A gap that isn't more than zero panics, as a negative angle does.
cat >src/main.stet <<'END'
import local/turnpath { Keyframe, Quat }

fn main() {
  max_gap = Env.args()[0].to_float() else F64.nan()
  keys = turnpath.thin([Keyframe { time: 0.0, orientation: Quat.identity() }], 0.1, max_gap)
  Console.print("{keys.size} key")
}
END

stet build src/main.stet --dev -o ../with_gap
../with_gap 3 | grep '1 key'
for gap in 0 -1 NaN; do
  if ../with_gap "$gap" 2>../refused || ! grep 'stopped: Where' ../refused; then exit 1; fi
done
