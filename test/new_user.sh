#!/bin/sh
# Adds the package to a new project, and runs README.md's example there. A user's check knows less
# than `stet prove` does here, so a loop that only a claim shows to end would fail for them alone.
set -eu

package=$PWD
folder=$(mktemp -d)
trap 'rm -rf "$folder"' EXIT
cd "$folder"
stet new user tool empty >/dev/null
cd user

if ! stet add "$package" local/turnpath >../added 2>&1 || grep -qE 'panic|terminate' ../added; then
  cat ../added
  exit 1
fi

rm -f src/main.tests
sed -n '/^```stet$/,/^```$/p' "$package/README.md" | grep -v '^```' >src/main.stet
stet prove
stet run src/main.stet | grep 'keys are enough'
