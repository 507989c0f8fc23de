// These tests run the real main, and the real C module, on a simulated machine.
import server/scenarios { CommandResult, run_command, write_file }
import ./samples {
  english_and_also, english_line_of, english_text, english_text_with, hindi_text, hundred_and,
  in_english, merchants_english, without_also_lines,
}

fn with_tool(scene: fn()) {
  scenarios.run(main, autostart: false, files: [("en", english_text)], scene)
}

test "spell takes its amounts from the arguments, or else from standard input" with scenarios {
  with_tool(() => {
    stdout = "1,50,000.00\tRupees One Lakh Fifty Thousand Only\n"
      + "0.50\tRupees Zero and Fifty Paise Only\n"
    expect run_command("spell en 150000 0.5", input: "7") == CommandResult { stdout }
    expect run_command("spell en", input: " 1,50,000\r\n0.50") == CommandResult { stdout }
    expect run_command("spell en") == CommandResult {}
  })
}

test "spell keeps the order of its lines and their repeats, after a byte-order mark"
    with scenarios {
  with_tool(() => {
    stdout = "2.00\tRupees Two Only\n1.00\tRupees One Only\n1.00\tRupees One Only\n"
    expect run_command("spell en", input: "\u{feff}2\n1\n1\n") == CommandResult { stdout }
  })
}

test "spell withholds a phrase, says why, and goes on" with scenarios {
  with_tool(() => {
    write_file("draft", english_text_with([("lakh = Lakh", "lakh ="), ("Seventy", "Sixty")]))
    expect run_command("spell draft 100000 60 5") == CommandResult {
      exit_code: 1,
      stdout: "5.00\tRupees Five Only\n",
      stderr: "rupee-words: 1,00,000.00 is withheld: the word for lakh is missing\n"
        + "rupee-words: 60.00 is withheld: its wording could also mean 70.00\n",
    }
  })
}

test "spell refuses a line that isn't an amount, and goes on" with scenarios {
  with_tool(() => {
    expect run_command("spell en", input: "1.005\n5\n") == CommandResult {
      exit_code: 1,
      stdout: "5.00\tRupees Five Only\n",
      stderr: "rupee-words: \"1.005\" isn't an amount: it has more than two decimal places\n",
    }

    refused = run_command("spell en", input: concat(["\n-5\n", [0xff]]))
    expect refused.exit_code == 1 and refused.stdout == ""
    expect refused.stderr.count("isn't an amount") == 3
  })
}

test "a grammar that can't be used ends the run with 2" with scenarios {
  with_tool(() => {
    write_file("bad", "[words]\nlakh\n")
    expect run_command("spell bad 1") == CommandResult {
      exit_code: 2,
      stderr: "rupee-words: bad:2: expected [SECTION] or KEY = VALUE\n",
    }

    expect run_command("spell absent 1")
      == CommandResult { exit_code: 2, stderr: "rupee-words: absent: no such file or folder\n" }
    expect run_command("spell").exit_code == 2
  })
}

test "read prints an amount only if the phrase has exactly one" with scenarios {
  with_tool(() => {
    expect run_command("read en 'rupees two crore and five paise only'")
      == CommandResult { stdout: "2,00,00,000.05\n" }
    expect run_command("read en 'rupees two million only'") == CommandResult {
      exit_code: 1,
      stderr: "rupee-words: the phrase isn't an amount in this grammar\n",
    }

    write_file("draft", english_text_with([("Seventy", "Sixty")]))
    expect run_command("read draft 'Rupees Sixty Only'") == CommandResult {
      exit_code: 1,
      stderr: "rupee-words: the phrase could mean 60.00 or 70.00\n",
    }
  })
}

test "compare lists the amounts whose wording would change" with scenarios {
  with_tool(() => {
    expect run_command("compare en")
      == CommandResult { stdout: "compared 119 amounts: 0 changed\n" }

    write_file("short", english_text_with([(`paise = rupees {rupees} and`, "paise =")]))
    var stdout = ""
    for paise in 1..100 {
      // Those with a word of their own, and the boundary at the rupee.
      if paise > 20 and paise % 10 != 0 and paise != 99 { continue }
      stdout.add("""
        0.{paise.zero_pad(2)}
          old: Rupees Zero and {in_english(paise)} Paise Only
          new: {in_english(paise)} Paise Only

        """)
    }

    stdout.add("compared 119 amounts: 28 changed\n")
    expect run_command("compare short") == CommandResult { exit_code: 1, stdout }
  })
}

test "check lists missing and ambiguous wording" with scenarios {
  with_tool(() => {
    expect run_command("check en") == CommandResult { stdout: "tried 1464 amounts: 0 withheld\n" }

    write_file("draft", english_text_with([
      ("[words]", "1,00,00,002 = rare\n2,00,00,000 = 1 crore\n[words]"),
    ]))
    checked = run_command("check draft")
    expect checked.exit_code == 1
    expect checked.stdout.lines()[..2] == [
      "missing: the word for rare",
      `ambiguous: 1,00,00,000.00 is "Rupees One Crore Only", but its wording could also mean 2,00,00,000.00`,
    ]
  })
}

test "compare lists a word that's mistyped or left out, though no boundary has it" with scenarios {
  with_tool(() => {
    for (line, after) in [
      ("14 = Forteen", "Rupees Zero and Forteen Paise Only"),
      ("", "(withheld: the word for 14 is missing)"),
    ] {
      write_file("draft", english_text_with([("14 = Fourteen", line)]))
      stdout = """
        0.14
          old: Rupees Zero and Fourteen Paise Only
          new: {after}
        compared 119 amounts: 1 changed

        """
      expect run_command("compare draft") == CommandResult { exit_code: 1, stdout }
    }
  })
}

test "compare lists a mistyped word that's only used for lakhs" with scenarios {
  with_tool(() => {
    var added = "[lakhs]\n1..19 = #.lakhs\n20..99 = \{count:number}\n[words]"
    for count in 1..=19 { added.add("\n{count}.lakhs = {in_english(count)}") }
    write_file("draft", english_text_with([
      (`{count} lakh`, `{count:lakhs} lakh`),
      ("[words]", added),
      ("14.lakhs = Fourteen", "14.lakhs = Forteen"),
    ]))
    stdout = """
      14,00,000.00
        old: Rupees Fourteen Lakh Only
        new: Rupees Forteen Lakh Only
      compared 138 amounts: 1 changed

      """
    expect run_command("compare draft") == CommandResult { exit_code: 1, stdout }
  })
}

test "check lists one word for two numbers, however far into a rule they are" with scenarios {
  set_time_limit(120s)
  with_tool(() => {
    var added = "[words]"
    for number in 100..=999 { added.add("\n{number} = {in_english(number)}") }
    write_file("draft", english_text_with([
      (`100..999 by 100 = {count} hundred | {count} hundred {rest}`, "100..999 = #"),
      ("[words]", added),
      ("600 = Six Hundred", "600 = Five Hundred"),
    ]))
    stdout = """
      ambiguous: 500.00 is "Rupees Five Hundred Only", but its wording could also mean 600.00
      tried 2345 amounts: 2 withheld

      """
    expect run_command("check draft") == CommandResult { exit_code: 1, stdout }
  })
}

test "a report that lists just one thing exits with 1" with scenarios {
  with_tool(() => {
    write_file("draft", english_text_with([("14 = Fourteen", "")]))
    expect run_command("check draft") == CommandResult {
      exit_code: 1,
      stdout: "missing: the word for 14\ntried 1464 amounts: 14 withheld\n",
    }
  })
}

test "a comment that touches a word is refused, and never printed" with scenarios {
  with_tool(() => {
    write_file("draft", english_text_with([("lakh = Lakh", "lakh = Lakh// or Lac?")]))
    line = english_line_of("lakh = Lakh")
    expect run_command("spell draft 100000") == CommandResult {
      exit_code: 2,
      stderr: "rupee-words: draft:{line}: a comment needs a line of its own\n",
    }
  })
}

test "audit prints only its summary if every line passes" with scenarios {
  with_tool(() => {
    write_file("shop", merchants_english())
    input = """
      1,00,000.00\tRupees One Lakh Only
      200105\tRs. Two Lakhs One Hundred and Five\r
      1550\tfifteen hundred fifty rupees only
      0.5\tFifty Paise Only
      100.05\tRupees One Hundred and Five Paise Only
      3,00,000\tTHREE LAC\tRUPEES ONLY
      """
    expect run_command("audit shop", input: input)
      == CommandResult { stdout: "audited 6 lines: 0 listed\n" }
    expect run_command("audit shop") == CommandResult { stdout: "audited 0 lines: 0 listed\n" }
  })
}

test "audit lists each other line in order, with the first finding that fits" with scenarios {
  with_tool(() => {
    write_file("shop", merchants_english())
    input = """
      1050\tRupees Fifteen Hundred Only
      40\tRupees - Fourty Onlly
      20\tRupees Twenty Only

      5 Rupees Five Only
      100,000\tRupees One Lak Only
      25\tRupees Five-Twenty Only
      7\t
      5.001\tRupees Five Only

      """
    stdout = """
      line 1: differs: figures 1,050.00, words 1,500.00
      line 2: unknown word: "Fourty"
      line 4: malformed
      line 5: malformed
      line 6: malformed
      line 7: unreadable
      line 8: unreadable
      line 9: malformed
      audited 9 lines: 8 listed

      """
    expect run_command("audit shop", input: input) == CommandResult { exit_code: 1, stdout }
  })
}

test "audit lists a phrase with two meanings, even if one matches" with scenarios {
  with_tool(() => {
    no_and = `both = rupees {rupees} {paise} paise only`
    write_file("shop", english_and_also([no_and], [hundred_and], []))
    input = """
      100.25\tRupees One Hundred and Twenty Five Paise Only
      7\tRupees One Hundred and Twenty Five Paise Only
      7.50\tRupees Seven Fifty Paise Only

      """
    stdout = """
      line 1: ambiguous: 100.25 or 120.05
      line 2: ambiguous: 100.25 or 120.05
      audited 3 lines: 2 listed

      """
    expect run_command("audit shop", input: input) == CommandResult { exit_code: 1, stdout }
  })
}

test "audit skips a byte-order mark, and goes on after a line that isn't UTF-8" with scenarios {
  with_tool(() => {
    input = concat(["\u{feff}1\tRupees One Only\n1\tOn\u{1b}", [0xff], "\n2\tRupees Two Only\n"])
    expect run_command("audit en", input: input) == CommandResult {
      exit_code: 1,
      stdout: "line 2: unknown word: \"On\\x1b\u{fffd}\"\naudited 3 lines: 1 listed\n",
    }
  })
}

test "audit ends with 2 if an also line is malformed" with scenarios {
  with_tool(() => {
    write_file("shop", english_and_also([], [`100..999 by 100 = hundred | hundred {rest}`], []))
    audited = run_command("audit shop", input: "100\tRupees Hundred Only\n")
    expect audited.exit_code == 2 and audited.stdout == ""
    expect audited.stderr.ends_with(": the pattern leaves out the count\n")
  })
}

test "spell prints no also line, but reads back by them" with scenarios {
  with_tool(() => {
    added = "[words]\nalso 90 = Nineteen\nalso 20 = TWENTY"
    write_file("shop", merchants_english().replace("[words]", added))
    stdout = """
      90.00\tRupees Ninety Only
      20.00\tRupees Twenty Only
      1,500.00\tRupees One Thousand Five Hundred Only
      1,00,105.00\tRupees One Lakh One Hundred Five Only
      0.50\tRupees Zero and Fifty Paise Only

      """
    expect run_command("spell shop 19 90 20 1500 100105 0.50") == CommandResult {
      exit_code: 1,
      stdout,
      stderr: "rupee-words: 19.00 is withheld: its wording could also mean 90.00\n",
    }
  })
}

test "also lines fill no gap for spell, though read uses them" with scenarios {
  with_tool(() => {
    text = merchants_english().replace("\n1,000..", "\n//").replace("\nlakh = Lakh", "\nlakh =")
    write_file("shop", text)
    expect run_command("spell shop 100000 1500 105") == CommandResult {
      exit_code: 1,
      stdout: "105.00\tRupees One Hundred Five Only\n",
      stderr: "rupee-words: 1,00,000.00 is withheld: the word for lakh is missing\n"
        + "rupee-words: 1,500.00 is withheld: [number] has no rule for 1500\n",
    }

    expect run_command("read shop 'Rs. Two Lac Fifteen Hundred'")
      == CommandResult { stdout: "2,01,500.00\n" }
  })
}

test "spell leaves out the words that --omit names" with scenarios {
  with_tool(() => {
    stdout = """
      500.00\tFive Hundred Only
      1,50,000.25\tOne Lakh Fifty Thousand and Twenty Five Paise Only
      0.50\tZero and Fifty Paise Only
      0.00\tZero Only

      """
    expect run_command("spell --omit rupees en 500 1,50,000.25 0.50 0") == CommandResult { stdout }
    expect run_command("audit en", input: stdout)
      == CommandResult { stdout: "audited 4 lines: 0 listed\n" }

    write_file("hi", hindi_text)
    expect run_command("spell --omit only hi 150000 1.49")
      == CommandResult { stdout: "1,50,000.00\tएक लाख पचास हज़ार रुपये\n1.49\tएक रुपया और उनचास पैसे\n" }
  })
}

test "the keys may come in any order, twice, unused or in several options" with scenarios {
  with_tool(() => {
    for keys in ["only,rupees,only", "rupees,lakh,only", "rupees --omit=only"] {
      expect run_command("spell --omit {keys} en", input: "20000000\nfive\n7.5\n")
        == CommandResult {
          exit_code: 1,
          stdout: "2,00,00,000.00\tTwo Crore\n7.50\tSeven and Fifty Paise\n",
          stderr: run_command("spell en five").stderr,
        }
    }
  })
}

test "--omit keeps dashes, commas and the same letters in another word" with scenarios {
  with_tool(() => {
    write_file("dashed", english_text_with([
      ("[number]", `also both = rupees {rupees} {paise} paise only` + "\n[number]"),
      (`#0 {rest}`, `#0-{rest}`),
      (`lakh {rest}`, `lakh, {rest}`),
    ]))
    expect run_command("spell --omit and dashed 7000 7000.05") == CommandResult {
      stdout: "7,000.00\tRupees Seven Thousand Only\n"
        + "7,000.05\tRupees Seven Thousand Five Paise Only\n",
    }

    expect run_command("spell --omit rupees,only dashed 2500042")
      == CommandResult { stdout: "25,00,042.00\tTwenty-Five Lakh, Forty-Two\n" }
  })
}

test "spell withholds a phrase that --omit would turn into another amount" with scenarios {
  with_tool(() => {
    expect run_command("spell --omit lakh en 100000 150000 1") == CommandResult {
      exit_code: 1,
      stdout: "1.00\tRupees One Only\n",
      stderr: "rupee-words: 1,00,000.00 is withheld: its wording reads back as 1.00\n"
        + "rupee-words: 1,50,000.00 is withheld: its wording doesn't read back\n",
    }
  })
}

test "a key that's empty or has no word ends the run with 2" with scenarios {
  with_tool(() => {
    write_file("draft", english_text_with([("\nlakh = Lakh", "\nlakh =")]))
    for (keys, complaint) in [
      ("rupees,onyl", `the grammar has no word for "onyl"`),
      ("'rupees, only'", `the grammar has no word for " only"`),
      ("lakh", `the grammar has no word for "lakh"`),
      ("only,", "a key is empty"),
      ("''", "a key is empty"),
      (",Only,Only", `a key is empty; the grammar has no word for "Only"`),
    ] {
      refusal = CommandResult { exit_code: 2, stderr: "rupee-words: --omit: {complaint}\n" }
      expect run_command("spell --omit {keys} draft 500") == refusal
      expect run_command("spell --omit {keys} draft") == refusal
    }
  })
}

// This is displayed as "Rupees Nine Hundred One Only".
const reordered = "Rupees \u{2067}\u{2066}One\u{2069} \u{2066}Hundred\u{2069} "
  + "\u{2066}Nine\u{2069}\u{2069} Only"

test "audit lists a phrase with a direction mark, unless its line is malformed" with scenarios {
  with_tool(() => {
    input = """
      109\t{reordered}
      109\tRupees One Hundred Nine Only
      5\tRupees Five Only\u{200e}
      6\t\u{200f}Rupees Five Only
      40\tRupees Fourty\u{61c} Only
      five\tRupees \u{202e}Five\u{202c} Only
      5\tRupees Fi\u{200d}ve\u{200b} Only

      """
    stdout = """
      line 1: direction mark
      line 3: direction mark
      line 4: direction mark
      line 5: direction mark
      line 6: malformed
      audited 7 lines: 5 listed

      """
    expect run_command("audit en", input: input) == CommandResult { exit_code: 1, stdout }
  })
}

test "read refuses a phrase with a direction mark" with scenarios {
  with_tool(() => {
    expect run_command("read en '{reordered}'") == CommandResult {
      exit_code: 1,
      stderr: "rupee-words: the phrase has a mark that changes the direction of text\n",
    }
  })
}

test "spell takes a placeholder for a missing word, but prints other symbols" with scenarios {
  with_tool(() => {
    write_file("draft", without_also_lines(english_text_with([
      ("= Thousand", "= '?? ??'"),
      ("= Lakh", "= ?"),
      ("= Crore", `= ""`),
      ("= Rupees", "= ₹"),
      ("= and", "= &"),
      ("= Only", "= /-"),
    ])))
    expect run_command("spell draft 100000 5.50 2,00,00,000 3000 900") == CommandResult {
      exit_code: 1,
      stdout: "5.50\t₹ Five & Fifty Paise /-\n900.00\t₹ Nine Hundred /-\n",
      stderr: "rupee-words: 1,00,000.00 is withheld: the word for lakh is missing\n"
        + "rupee-words: 2,00,00,000.00 is withheld: the word for crore is missing\n"
        + "rupee-words: 3,000.00 is withheld: the word for thousand is missing\n",
    }
  })
}

test "check lists a placeholder as a missing word" with scenarios {
  with_tool(() => {
    write_file("draft", english_text_with([("Fourteen", "???")]))
    expect run_command("check draft") == CommandResult {
      exit_code: 1,
      stdout: "missing: the word for 14\ntried 1464 amounts: 14 withheld\n",
    }
  })
}

test "a note after a word, or a second line run into it, ends any command with 2" with scenarios {
  with_tool(() => {
    lakh_line = english_line_of("lakh = Lakh")
    for (text, line) in [
      (english_text_with([("\nlakh = Lakh", "\nlakh = Lakh # check this")]), lakh_line),
      (
        english_text_with([("\nlakh = Lakh", "\nlakh = Lakh\nalso lakh = Lac also lakh = Lacs")]),
        lakh_line + 1,
      ),
      ("[words]\nlakh = लाख # check this", 2),
      ("[words]\n\nonly = मात्र also only = केवल", 3),
    ] {
      write_file("draft", text)
      stderr = "rupee-words: draft:{line}: a word can't hold # or =\n"
      for command in [
        "spell draft 5 100000",
        "read draft Five",
        "audit draft",
        "check draft",
        "compare draft",
      ] {
        expect run_command(command) == CommandResult { exit_code: 2, stderr }
      }
    }
  })
}

test "check lists the round sums whose paise run into their rupees" with scenarios {
  with_tool(() => {
    no_and = (`both = rupees {rupees} and`, `both = rupees {rupees}`)
    write_file("draft", without_also_lines(english_text_with([no_and])))
    var stdout = ""
    for rupees in [100, 1_000, 100_000, 10_000_000] {
      for paise in 21..100 {
        units = paise % 10
        if units == 0 { continue }
        (total, other) = (rupees * 100 + paise, (rupees + paise - units) * 100 + units)
        phrase = "Rupees {in_english(rupees)} {in_english(paise)} Paise Only"
        stdout.add("ambiguous: {figures(total)} is \"{phrase}\", ")
        stdout.add("but its wording could also mean {figures(other)}\n")
      }
    }

    stdout.add("tried 1464 amounts: 288 withheld\n")
    expect run_command("check draft") == CommandResult { exit_code: 1, stdout }
  })
}
