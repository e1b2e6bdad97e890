#!/bin/sh
# Tries the built program, $PROGRAM, with real pipes, links and redirections.
set -eu

expect_refusal() {
  code=0
  "$PROGRAM" "$@" 2> err || code=$?
  [ "$code" = 2 ]
  grep -q 'would overwrite the scan' err
  cmp scan original
}

printf 'P5 8 1 255\n~!~~~~~!' > scan
printf 'P4\n8 1\nA' > expected
cat scan | "$PROGRAM" - page > /dev/null
cmp page expected

cp scan original
ln -s scan link
expect_refusal scan link
expect_refusal link scan
expect_refusal - scan < scan
cat scan | expect_refusal - scan

# The page can be thrown away, and the scan can be a named pipe.
"$PROGRAM" scan /dev/null > /dev/null
mkfifo pipe
cat scan > pipe &
"$PROGRAM" pipe piped > /dev/null
wait
cmp piped expected
