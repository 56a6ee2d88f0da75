#!/bin/sh
# Tests the output and exit codes of the built program, $PROGRAM. It runs in an empty folder.
set -eu

# Usage: check CODE STDOUT STDERR [ARGUMENT...]. The two texts are formats for printf.
check() {
  expected_code=$1
  printf "$2" > expected.out
  printf "$3" > expected.err
  shift 3
  code=0
  "$PROGRAM" "$@" > out 2> err || code=$?
  diff expected.err err
  diff expected.out out
  [ "$code" = "$expected_code" ] || { echo "expected exit $expected_code, but got $code"; exit 1; }
}

check 1 '' 'usage\n' --help < /dev/null
check 1 '' 'usage\n' "$(printf '\377')" < /dev/null
