#!/bin/sh
# A month's file of 100,000 receipts is audited in seconds, and just its wrong lines are listed.
set -eu
grammar=$(dirname "$0")/../grammars/english.grammar

seq 1001 997 99700004 | sed 's/[13579]$/&.37/' | "$PROGRAM" spell "$grammar" > printed
sed 's/Rupees/Rs./; s/Lakh/Lacs/; s/ Only//; 50000s/Rs/Rp/; 100000s/^/x/' printed > receipts

# The program that scripts get is several times slower than the one from `stet build`.
code=0
timeout 120 "$PROGRAM" audit "$grammar" < receipts > out || code=$?
test "$code" = 1
diff - out <<END
line 50000: unknown word: "Rp."
line 100000: malformed
audited 100000 lines: 2 listed
END
