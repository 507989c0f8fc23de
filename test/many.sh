#!/bin/sh
# Each grammar gives thousands of amounts, up to the largest, as many different phrases, which
# all pass its audit.
set -eu
export LC_ALL=C
largest=92,23,37,20,36,85,47,758.07

{ seq 0 2000; seq 2001 9973 100000000 | sed 's/$/.37/'; echo "$largest"; } > amounts
for grammar in "$(dirname "$0")"/../grammars/*.grammar; do
  "$PROGRAM" spell "$grammar" < amounts > out
  test "$(cut -f 2 out | sort -u | wc -l)" = "$(wc -l < amounts)"
  test "$("$PROGRAM" read "$grammar" "$(tail -n 1 out | cut -f 2)")" = "$largest"
  test "$("$PROGRAM" audit "$grammar" < out)" = "audited $(grep -c '' amounts) lines: 0 listed"
done

# So does each for a cheque, whose phrases are the usual ones less the words that it has printed.
check_cheques() {
  grammar=$(dirname "$0")/../grammars/$1.grammar
  "$PROGRAM" spell --omit "$2" "$grammar" < amounts > out
  "$PROGRAM" spell "$grammar" < amounts | sed "$3" | diff - out
  test "$("$PROGRAM" audit "$grammar" < out)" = "audited $(grep -c '' amounts) lines: 0 listed"
}

check_cheques english rupees,only 's/Rupees //; s/ Only$//'
check_cheques hindi rupee,rupees,only 's/ रुपया//; s/ रुपये//; s/ मात्र$//'
check_cheques tamil rupees,only 's/ரூபாய் //; s/ மட்டும்$//'
