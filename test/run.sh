#!/bin/sh
# Runs the built program, $PROGRAM, with the grammars that come with it.
set -eu
grammars=$(dirname "$0")/../grammars

"$PROGRAM" spell "$grammars/english.grammar" 100000.05 > out
printf '1,00,000.05\tRupees One Lakh and Five Paise Only\n' | diff - out

# A missing word stops the phrase.
grep -v '^lakh' "$grammars/english.grammar" > no-lakh.grammar
code=0
"$PROGRAM" spell no-lakh.grammar 100000 > out 2> err || code=$?
test "$code" = 1
test ! -s out
grep -q 'the word for lakh is missing' err

# Input that can't be read isn't a clean audit.
code=0
"$PROGRAM" audit "$grammars/english.grammar" < . > out 2> err || code=$?
test "$code" = 2
test ! -s out

# Lost output is reported, even when an amount was refused too.
if [ -e /dev/full ]; then
  code=0
  "$PROGRAM" spell no-lakh.grammar 100000 5 > /dev/full 2> err || code=$?
  test "$code" = 2
  grep -q "some output couldn't be written" err

  code=0
  echo 5 | "$PROGRAM" audit no-lakh.grammar > /dev/full 2> err || code=$?
  test "$code" = 2
  grep -q "some output couldn't be written" err

  # So is help that's lost.
  code=0
  "$PROGRAM" --help > /dev/full 2> err || code=$?
  test "$code" = 2
  grep -q "some output couldn't be written" err
fi
