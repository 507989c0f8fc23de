# Reviews

## 2027-01-08, at fe61450
**No bug was found.**

### What was tried
- 15,000 amounts up to the largest, in each supplied grammar, with and without each `--omit` that README.md allows. All were released and passed `audit`, and the English matched a model written for this review.
- `audit` on 115,000 English lines in merchants' wordings, which all passed, and on 40,000 with a word added, changed or dropped, where every finding matched a separate reader. 100,000 lines took 4 to 8 seconds, depending on the language, and a line of 1 MB took a tenth of a second.
- 1,200 grammars whose joined words clash by case, marks or encoding, with and without `--omit`. Each released just what a model said.
- 2,500 damaged or cut-off copies of the supplied grammars, with numbers up to 63 bits. The 1,587 that loaded went through `spell`, `audit`, `check` and `compare` with no panic or hang. Whenever `spell` met a gap, `check` listed something missing.
- Odd keys and figures, byte-order marks, CR LF, bytes that aren't UTF-8, closed input and full output. Also a grammar that's linked, doubled or replaced during a run, and `spell` piped into itself.

### For the owner to decide
Each of these follows from something in README.md or NOTES.md, but could hurt a user.

1. **Should `--omit` work in Tamil, and for rupees in Hindi?** The ticket says that it works in any language. Of the amounts 1 to 1,000, Tamil withholds all with `--omit rupees` or `--omit only`, and Hindi withholds 999 with `--omit rupees`. The only reason given is "its wording doesn't read back". NOTES.md asks this too.
2. **Should `--omit rupees` drop the singular too?** In Hindi, 1.50 comes out as "एक रुपया और पचास पैसे मात्र" with no warning, since रुपया has the key `rupee`. So that cheque says rupees twice.
3. **Should `audit` list a phrase that has marks that change the direction of text?** It ignores them, and passes `109`, a tab and `Rupees \u2067\u2066One\u2069 \u2066Hundred\u2069 \u2066Nine\u2069\u2069 Only`, with each escape as its character. By Unicode's rules, that's displayed as "Rupees Nine Hundred One Only". The pass was seen, but the display wasn't tried.
4. **Should anything warn of a wrong `also` line?** With `also crore = Lacs` in place of `also lakh = Lacs`, `audit` passes 2,00,00,000 as "Rupees Two Lacs Only". `check` and `compare` both list nothing.
5. **Should English read more of what merchants write?** `audit` lists these, though their figures match: "Rupees Five and Zero Paise Only", "Rupees Five Fifty Paise Only" and "Rs. Five/-".

Earlier tickets accepted these, and they still happen:
- Tamil with its last 4 bytes cut off passes `check`, and prints 90,000 with a letter missing. `compare` is no help outside English, since it lists every amount as changed.
- With `9 = Siх`, whose х is Cyrillic, 6 and 9 both get what looks like "Rupees Six Only".
- `audit` passes 5 as "Rupees -Five Only".
- If an `also` rule reads "Five Hundred Fifty Five" as 7, `spell` withholds 555, but `check` lists nothing.
- With `dozen = A Dozen`, `audit` blames "A" for the typo in "A Dozen Onyl".

### What's called proved
README.md said that `--omit` is proved to drop the words with those keys. The claims don't say that a word in a phrase is known by its key. In a scratch copy, `expand` passed a pattern's words on as separators. The claims in src/writer.stet were still proved, and `--omit rupees,only` printed "Rupees Five Only". The committed program gets this right, but only tests check it.

## 2027-01-08, second review, at 3eb04e1
**No bug was found.** This one looked where the review above didn't.

### What was tried
- 1,490 grammar files with random forms, units, word orders, separators, irregular forms, gaps and `also` lines, with rules for numbers below 160. A model written for this review listed every wording of every amount. It agreed with `spell`, with and without `--omit`, and with `audit`. `check` listed exactly the model's gaps, and `compare` tried its smallest amount for each word and gap.
- Each of the supplied grammars' 328 lines deleted in turn. The only printed phrase that changed was Hindi's for 1.00, which became regular without its irregular form.
- Grammars that a user might write: millions, arab and kharab, डेढ़ and ढाई, counting in twenties, and the rest before the count. With 2,000 irregular forms, `check` took 17 seconds.
- `spell` fed a line at a time, left idle, and paused. Also slow and non-blocking pipes, and four runs writing to one file or pipe. No line was lost or torn. 3,000,000 amounts took no more memory than 10,000, which was 14 MB.
- The program moved, or run through a link. Without rupee-words.foreign, it says so and exits with 2. If the C module's process is killed, it says so and exits with 101, with no wrong phrase.
- `audit` on 100,000 lines that all fail, are in another language, have no spaces, or end in CR alone. That last file is listed as one line. English lines with paise took 8 to 19 seconds, more for larger amounts, where README.md says about 5.

### For the owner to decide
Each of these follows from something in README.md or NOTES.md, but could hurt a user.

1. **Should `check` try round hundreds with paise, such as 100.25?** It misses the ambiguity that comes of dropping "and". Add `also both = {rupees:rupees} {paise:paise} only` to English, as one might to read "Rupees Five Fifty Paise Only" (question 5 above). `check` says "0 withheld" and `compare` says "0 changed". Yet `spell` now withholds 100.25, which could also mean 120.05, and likewise 1,000.55 and 2,500.75. It withheld 75 of 10,000 random amounts below a lakh. `check` also passes English with no `also` lines and no `and` in its `both` line. README.md does say that an ambiguity of several words may escape.
2. **Should a `#` or a second `=` in a word be refused, as `//` is?** With `lakh = लाख # check this`, Hindi passes `check` and prints 1,00,000 as "एक लाख # check this रुपये मात्र". With two lines run together, as in `only = मात्र also only = केवल`, it passes too, and prints "पाँच रुपये मात्र also only = केवल".
3. **Should a word with no letters count as missing?** A translator might mark a gap with `lakh = ?` or `lakh = ""`. `spell` then releases `Rupees One ? Only` or `Rupees One "" Only`.
4. **Should `audit` ignore a comma between a ten and its unit?** It passes 0.25 as "Twenty, Five Paise". After a cheque's printed "Rupees", a person could read that as 20.05.
