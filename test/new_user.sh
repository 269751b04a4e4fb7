#!/bin/sh
# Adds the package to a new project, and runs README.md's examples there. A user's check knows less
# than `stet prove` does here, so a loop that only a claim shows to end would fail for them alone.
set -eu

package=$PWD
folder=$(mktemp -d)
trap 'rm -rf "$folder"' EXIT
cd "$folder"
stet new user tool empty >/dev/null
cd user

if ! stet add "$package" local/turnpath >../added 2>&1 || grep -qE 'panic|terminate' ../added; then
  cat ../added
  exit 1
fi

rm -f src/main.tests

# Prints one of README.md's blocks, given its language and its number among those.
block() {
  awk -v fence='```'"$1" -v wanted="$2" \
    '/^```/ { inside = $0 == fence && ++seen == wanted; next } inside' "$package/README.md"
}

# Each example has to print just what the README shows.
for example in 1 2 3 4; do
  block stet "$example" >src/main.stet
  stet prove
  stet run src/main.stet >../printed
  block text "$example" | diff - ../printed
done

# Each of a caller's mistakes panics.
cat >src/main.stet <<'END'
import local/turnpath { Curve, Keyframe, Quat }

fn main() {
  numbers = Env.args().map(arg => arg.to_float() else F64.nan())
  [max_angle, max_gap, time] = numbers else panic("this takes three numbers")
  keys = turnpath.thin([Keyframe { time: 0.0, orientation: Quat.identity() }], max_angle, max_gap)
  speed = Curve.new(keys).at(time).angular_velocity.length()
  Console.print("{keys.size} key, at a speed of {speed}")
}
END

stet build src/main.stet --dev -o ../caller
../caller 0.1 3 0 | grep '1 key, at a speed of 0'

# Takes the kind of panic, and then an angle, a gap and a time.
expect_panic() {
  if ../caller "$2" "$3" "$4" 2>../refused || ! grep "stopped: $1" ../refused; then exit 1; fi
}

for angle in -0.1 NaN; do expect_panic Where "$angle" 3 0; done
for gap in 0 -1 NaN; do expect_panic Where 0.1 "$gap" 0; done
expect_panic Requires 0.1 3 NaN
