#!/bin/sh
# Another project can add this library with `stet add`, and run the README's sample.
set -eu

library=$(cd "$(dirname "$0")/.." && pwd)
scratch=$(mktemp -d)
trap 'rm -rf "$scratch"' EXIT
cd "$scratch"

stet new . tool empty
stet add "$library" home/tax
sed -n '/^```stet$/,/^```$/p' "$library/README.md" | grep -v '^```' > src/main.stet

stet run src/main.stet > printed
grep -qx 'owed: 1000\.00' printed
grep -qxE '  owed +1,000\.00' printed
