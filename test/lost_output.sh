#!/bin/sh
# Output that can't be written exits with 2, and says why. This needs real files and pipes.
set -eu

scratch=$(mktemp -d)
trap 'rm -rf "$scratch"' EXIT
cd "$scratch"

if [ ! -c /dev/full ]; then
  echo "this machine has no /dev/full" > "$SKIP_FILE"
  exit 0
fi

echo '{"brackets": {"ordinary": [{"from": 0, "percent": 10}]}}' > tables
echo '{"income": {"wages": 100}}' > filing

# Takes the reason that should be given, and then the program's arguments.
expect_lost() {
  reason=$1
  shift
  code=0
  "$PROGRAM" "$@" 2> errors || code=$?
  [ $code = 2 ] && grep -qx "income-tax: output was lost: .*$reason" errors && return
  echo "'$*' exited with $code, and said: $(cat errors)" >&2
  exit 1
}

# Descriptor 4 is a pipe whose only reader, 3, has gone.
mkfifo pipe
exec 3<> pipe 4> pipe 3<&-

for arguments in "tables filing" "tables filing --json" "--help"; do
  expect_lost "the disk is full" $arguments > /dev/full
  expect_lost "closed.*" $arguments >&4
done
