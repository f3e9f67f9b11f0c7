#!/bin/sh
# Runs the built program, $PROGRAM, on a real folder.
set -eu

mkdir book
printf 'The rain fell all night.\n' > book/one.txt
printf 'The rain fell\nall night.\n' > 'book/one copy.txt'
"$PROGRAM" book > out
test -f book/swept/*/'one copy.txt'
