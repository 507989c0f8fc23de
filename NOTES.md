# Notes

## Open questions
- **What is "one language"?** Here it's one grammar file. Two files, or two versions of one file, aren't checked against each other.
- **When is wording "the same"?** Here, when it differs only in case, spaces, dashes, commas, invisible characters or Unicode encoding. Nobody should have to tell two amounts apart by those.
- **Should look-alikes count as the same too?** Here they don't. A grammar that has आठ for 8, and the same word mistyped with अ and ा for 9, releases both. So does one with a Cyrillic х for an x, or with Turkish "kırk" and "KIRK". Refusing those needs a table of look-alikes.
- **If two amounts share a wording, may one of them keep it?** Here neither does, since it doesn't read back as exactly one amount.
- **Can an amount be negative, as a refund might be?** Here it can't. `read` ignores dashes, so it takes "Rupees -Five Only" as 5.00, where it could refuse.
- **Should a grammar be approved before it's used?** Here any that's well formed is used. One that swaps two words spells 1,00,000 as "Rupees One Crore Only", and `lakh = TODO` is printed as it stands. A file that's cut off in its last word gives "Rupees Five On". A last line that marks the end would catch that one.
- **Are samples enough for `check` and `compare`?** Here they are. `check` passes a grammar with `100..999 = #` and one word for both 500 and 600, though `spell` withholds both. `compare` reports no change for "Forteen", since no boundary has a 14. Both could try every word instead.

## Rules that must always hold
1. A phrase that's released reads back as exactly my amount, to the paisa, and as no other.
2. If my language lacks a word that a phrase needs, I get no phrase. The gap is never skipped, or filled from another language.
3. Two different amounts never get the same released wording in one language.
4. The amount that's spelled is the one that I typed. It's never rounded or guessed at.
5. If a phrase has all its words and only one meaning, I get it, whatever else is wrong with the grammar's words.

## Other rules
- An amount is rupees in ASCII digits, with at most two decimal places. Commas are optional, but have to be in the Indian places.
- The largest amount is 92,23,37,20,36,85,47,758.07, which is all that the C module's 64-bit paise can hold.
- A line of input that isn't an amount, even a blank one, is reported, and the other lines are still spelled.
- An irregular form doesn't cancel its number's regular wording, which `read` still accepts and no other amount may use.
- A malformed line makes the whole grammar unusable. A missing word or rule stops only the phrases that need it.
- A word can't be invisible, or hold control characters or marks that change the direction of text.
- Any script's comma is a comma, and a minus sign is a dash. Unicode's formatting characters and blank symbols, such as the empty braille cell, count as invisible.
- A Malayalam chillu or a Bengali khanda ta counts as its consonant with a virama, which is how older text encodes it.
- A Greek iota counts as an iota subscript, since they have one capital. So "αί" and "άι" are the same wording.
- `check` tries each rule with its first hundred counts.
- An ambiguous phrase is reported with two of its meanings, though it may have more.
- The grouping boundaries are each power of ten and each end of a rule's range, in rupees, with a paisa and a rupee to either side. They also have an amount for the lowest and the highest number that each rule words, wherever it stands, as in the paise or the lakhs.
- `compare` counts any difference as a change, even in case or spacing.
