#!/bin/sh
# Tests the output and exit codes of the built program, $PROGRAM. It runs in an empty folder.
set -eu

# Usage: check CODE STDOUT STDERR [ARGUMENT...]. The two texts are formats for printf.
check() {
  expected_code=$1
  printf "$2" > expected.out
  printf "$3" > expected.err
  shift 3
  code=0
  "$PROGRAM" "$@" > out 2> err || code=$?
  diff expected.err err
  diff expected.out out
  [ "$code" = "$expected_code" ] || { echo "expected exit $expected_code, but got $code"; exit 1; }
}

check 1 '' 'usage\n' --help < /dev/null
check 1 '' 'usage\n' "$(printf '\377')" < /dev/null

printf 'start 2025-09-01\nend 2025-09-01\nrotation 2\nlesson 2 Été\t\033[1m!\r\nlesson 1 B' > plan
check 0 '2025-09-01 D1 1-2 Été\t\033[1m!\nunplaced B\nused 2 skipped 0 free 0\n' '' < plan
printf '\n# \377\n' | check 2 '' 'malformed line 2\n'
printf '\r\n# a\rb\n' | check 2 '' 'malformed line 2\n'
printf '\357\273\277start 2025-09-01\n' | check 3 '' 'missing end\n'
check 3 '' 'missing start\n' < /dev/null

# Input that can't be read isn't taken for an empty plan, and lost output isn't a success.
code=0
"$PROGRAM" < . > out 2> err || code=$?
[ "$code" = 5 ]
[ ! -s out ]
grep -q "^can't read the input" err
if [ -c /dev/full ]; then
  code=0
  "$PROGRAM" < plan > /dev/full 2> err || code=$?
  [ "$code" = 5 ]
  grep -q '^the output is incomplete' err
fi
