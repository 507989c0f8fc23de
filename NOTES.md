# Notes

## Rules that must always hold
1. A phrase that's released reads back as exactly my amount, to the paisa, and as no other. That goes for one that `--omit` has shortened, too.
2. If my language lacks a word that a phrase needs, I get no phrase. The gap is never skipped, or filled from another language.
3. Two different amounts never get the same released wording in one language.
4. The amount that's spelled is the one that I typed. It's never rounded or guessed at.
5. If a phrase has all its words and only one meaning, I get it, whatever else is wrong with the grammar's words.
6. `check` and `compare` each try an amount for every word that any receipt can carry. So if I misspell, blank or delete any one ordinary word of the English grammar, `compare` lists a change.
7. `audit` passes a line exactly when its words can mean its figures and no other amount. So whatever `spell` prints passes, by the same grammar.
8. A printed phrase has just the words and spaces that the grammar's ordinary lines give it, in their order. `--omit` takes out only the words that I name, and spaces beside them. An `also` line can at most have a phrase withheld, or let a shortened one read back. Without `--omit`, those in the supplied grammars have none withheld.
9. A phrase with any of the twelve direction marks that README.md lists means no amount. `audit` never passes a line that has one of the twelve.
10. No released phrase has a `#`, an `=`, or a word made only of question marks and straight quotes. A word is the whole value of a `[words]` line.

## Other rules
- One language is one grammar file. Two files, or two versions of one file, aren't checked against each other.
- Wording is the same if it differs only in case, spaces, dashes, commas, invisible characters or encoding. Any script's comma is a comma, and a minus sign is a dash. Unicode's formatting characters and blank symbols, such as the empty braille cell, count as invisible.
- A Malayalam chillu or a Bengali khanda ta counts as its consonant with a virama, which is how older text encodes it. A Greek iota counts as an iota subscript, since they have one capital. So "αί" and "άι" are the same wording.
- When two amounts share a wording by ordinary lines, neither keeps it. If it takes an `also` line to read one's phrase as the other, only the one that would print that phrase is withheld.
- No amount is negative. `read` ignores dashes, so it takes "Rupees -Five Only" as 5.00.
- An irregular form doesn't cancel its number's regular wording, which `read` still accepts and no other amount may use.
- A word can't be invisible, or hold a control character or any of the twelve direction marks.
- The spaces in a placeholder may be of any kind, such as tabs and no-break spaces. Its question marks and quotes are only the ASCII ones.
- `check` and `compare` try and count each amount once, in rising order. Besides those that README.md gives, `check` tries every amount below two rupees, and each rule with its first hundred counts.
- When they choose the smallest amount for a word, one that's withheld for some other reason still counts. A run of words that `check` lists as one gap gets one amount, the smallest that calls for any of them, by whichever rule.
- An ambiguous phrase is reported with two of its meanings, though it may have more.
- The grouping boundaries are each power of ten and each end of a rule's range, in rupees, with a paisa and a rupee to either side. They also have an amount for the lowest and the highest number that each rule words, wherever it stands, as in the paise or the lakhs.
- `compare` counts any difference as a change, even in case or spacing.
- `also` lines add no amounts to those that `check` and `compare` try, and what only they lack isn't listed as missing. So neither command shows a misspelled `also` line.
- `also = Too` is an ordinary word whose key is `also`. `[amount]` needs its three ordinary lines, whatever `also` lines it has.
- `audit` looks for an unknown word between spaces of any kind, such as tabs and no-break spaces. A part that reading ignores altogether, such as a lone dash, is never unknown.
- In an unknown word, control characters are escaped byte by byte, as in `\x1b`, as they are on standard error. Quotes and backslashes are left as typed, and a byte that isn't UTF-8 shows as U+FFFD.
- `audit`'s summary has one form, even in `audited 1 lines: 0 listed`. If its grammar or its input can't be read, it prints no findings and no summary.
- In English, a full stop is read only after "Only" or "Rs", and rupees and paise always have "and" between them.
- An amount that's withheld without `--omit` is withheld with it, for the same reason, since the stationery puts the words back.
- `--omit` takes only the keys of ordinary words, exactly as they're written. A key whose word is blank, or has only `also` spellings, is a mistake. Every mistaken key is named. If `--omit` is repeated, its keys add up.
- Leaving out a word never adds a space, or changes one elsewhere. So words that were both joined to it by `+` are joined to each other, and a space before it stays even if a comma follows it.
