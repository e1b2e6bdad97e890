#!/bin/sh
# Tries the built program, $PROGRAM, with real pipes, links and redirections.
set -eu

# The first argument is how the message names the file.
expect_refusal() {
  named=$1
  shift
  code=0
  "$PROGRAM" "$@" 2> err || code=$?
  [ "$code" = 2 ]
  grep -q "would overwrite $named" err
  cmp scan original
}

printf 'P5 8 1 255\n~!~~~~~!' > scan
printf 'P4\n8 1\nA' > expected
cat scan | "$PROGRAM" - page > /dev/null
cmp page expected

cp scan original
ln -s scan link
expect_refusal 'the scan in link' scan link
expect_refusal 'the scan in scan' link scan
expect_refusal 'the scan in scan' - scan < scan
cat scan | expect_refusal scan - scan

# A master is kept, even behind a link.
printf 'II*\0 the only copy' | tee master.tif > kept
ln -s master.tif alias
cat scan | expect_refusal master.tif - master.tif
expect_refusal alias scan alias
cmp master.tif kept

# The page can be thrown away, and the scan can be a named pipe.
"$PROGRAM" scan /dev/null > /dev/null
mkfifo pipe
cat scan > pipe &
"$PROGRAM" pipe piped > /dev/null
wait
cmp piped expected
