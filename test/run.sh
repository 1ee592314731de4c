#!/bin/sh
# Runs the built program, $PROGRAM, on real files. It starts in an empty folder.
set -eu
examples=$(dirname "$0")/../examples

convert() { "$PROGRAM" --tables "$examples/schemes.txt" "$@"; }

# A link stays a link, and the file keeps its mode.
printf 'See {{hk: ziva 1.1.1}}.\r\n' > real
chmod 640 real
ln -s real link
convert --to deva link > report
printf 'See {{deva: शिव 1.1.1}}.\r\n' | cmp - real
test -L link
ls -l real | grep -q '^-rw-r-----'

# A file with nothing to convert isn't replaced.
ln real same
convert --to deva real > report
test real -ef same

"$PROGRAM" --help | grep -q usage
"$PROGRAM" --help | grep -q -- --no-labels

# The decisions aren't converted under another name.
printf '{{hk: guNa}}\n' > decided
ln -s decided alias
code=0
convert --to deva --decisions decided alias 2> errors || code=$?
test "$code" = 2
printf '{{hk: guNa}}\n' | cmp - decided
