# Reviews

## 2027-01-08, at fe61450
**No bug was found.**

### What was tried
- 15,000 amounts up to the largest, in each supplied grammar, with and without each `--omit` that README.md allows. All were released and passed `audit`, and the English matched a model written for this review.
- `audit` on 115,000 English lines in merchants' wordings, which all passed, and on 40,000 with a word added, changed or dropped, where every finding matched a separate reader. 100,000 lines took 4 to 8 seconds, depending on the language, and a line of 1 MB took a tenth of a second.
- 1,200 grammars whose joined words clash by case, marks or encoding, with and without `--omit`. Each released just what a model said.
- 2,500 damaged or cut-off copies of the supplied grammars, with numbers up to 63 bits. The 1,587 that loaded went through `spell`, `audit`, `check` and `compare` with no panic or hang. Whenever `spell` met a gap, `check` listed something missing.
- Odd keys and figures, byte-order marks, CR LF, bytes that aren't UTF-8, closed input and full output. Also a grammar that's linked, doubled or replaced during a run, and `spell` piped into itself.

### For the owner to decide
Each of these follows from something in README.md or NOTES.md, but could hurt a user.

1. **Should `--omit` work in Tamil, and for rupees in Hindi?** The ticket says that it works in any language. Of the amounts 1 to 1,000, Tamil withholds all with `--omit rupees` or `--omit only`, and Hindi withholds 999 with `--omit rupees`. The only reason given is "its wording doesn't read back". NOTES.md asks this too.
2. **Should `--omit rupees` drop the singular too?** In Hindi, 1.50 comes out as "एक रुपया और पचास पैसे मात्र" with no warning, since रुपया has the key `rupee`. So that cheque says rupees twice.
3. **Should `audit` list a phrase that has marks that change the direction of text?** It ignores them, and passes `109`, a tab and `Rupees \u2067\u2066One\u2069 \u2066Hundred\u2069 \u2066Nine\u2069\u2069 Only`, with each escape as its character. By Unicode's rules, that's displayed as "Rupees Nine Hundred One Only". The pass was seen, but the display wasn't tried.
4. **Should anything warn of a wrong `also` line?** With `also crore = Lacs` in place of `also lakh = Lacs`, `audit` passes 2,00,00,000 as "Rupees Two Lacs Only". `check` and `compare` both list nothing.
5. **Should English read more of what merchants write?** `audit` lists these, though their figures match: "Rupees Five and Zero Paise Only", "Rupees Five Fifty Paise Only" and "Rs. Five/-".

Earlier tickets accepted these, and they still happen:
- Tamil with its last 4 bytes cut off passes `check`, and prints 90,000 with a letter missing. `compare` is no help outside English, since it lists every amount as changed.
- With `9 = Siх`, whose х is Cyrillic, 6 and 9 both get what looks like "Rupees Six Only".
- `audit` passes 5 as "Rupees -Five Only".
- If an `also` rule reads "Five Hundred Fifty Five" as 7, `spell` withholds 555, but `check` lists nothing.
- With `dozen = A Dozen`, `audit` blames "A" for the typo in "A Dozen Onyl".

### What's called proved
README.md said that `--omit` is proved to drop the words with those keys. The claims don't say that a word in a phrase is known by its key. In a scratch copy, `expand` passed a pattern's words on as separators. The claims in src/writer.stet were still proved, and `--omit rupees,only` printed "Rupees Five Only". The committed program gets this right, but only tests check it.
