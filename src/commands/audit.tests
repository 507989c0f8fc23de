// Runs `audit`.
import server/scenarios { CommandResult, run_command, write_file }
import ../samples {
  english_and_also, english_text_with, hundred_and, merchants_english, reordered_phrase,
}
import ./tool { with_tool }

test "audit prints only its summary if every line passes" with scenarios {
  with_tool(() => {
    write_file("shop", merchants_english())
    input = """
      1,00,000.00\tRupees One Lakh Only
      200105\tRs. Two Lakhs One Hundred and Five\r
      1550\tfifteen hundred fifty rupees only
      0.5\tFifty Paise Only
      100.05\tRupees One Hundred and Five Paise Only
      3,00,000\tTHREE LAC\tRUPEES ONLY
      """
    expect run_command("audit shop", input: input)
      == CommandResult { stdout: "audited 6 lines: 0 listed\n" }
    expect run_command("audit shop") == CommandResult { stdout: "audited 0 lines: 0 listed\n" }
  })
}

test "audit lists each other line in order, with the first finding that fits" with scenarios {
  with_tool(() => {
    write_file("shop", merchants_english())
    input = """
      1050\tRupees Fifteen Hundred Only
      40\tRupees - Fourty Onlly
      20\tRupees Twenty Only

      5 Rupees Five Only
      100,000\tRupees One Lak Only
      25\tRupees Five-Twenty Only
      7\t
      5.001\tRupees Five Only

      """
    stdout = """
      line 1: differs: figures 1,050.00, words 1,500.00
      line 2: unknown word: "Fourty"
      line 4: malformed
      line 5: malformed
      line 6: malformed
      line 7: unreadable
      line 8: unreadable
      line 9: malformed
      audited 9 lines: 8 listed

      """
    expect run_command("audit shop", input: input) == CommandResult { exit_code: 1, stdout }
  })
}

test "audit lists a phrase with two meanings, even if one matches" with scenarios {
  with_tool(() => {
    no_and = `both = rupees {rupees} {paise} paise only`
    write_file("shop", english_and_also([no_and], [hundred_and], []))
    input = """
      100.25\tRupees One Hundred and Twenty Five Paise Only
      7\tRupees One Hundred and Twenty Five Paise Only
      7.50\tRupees Seven Fifty Paise Only

      """
    stdout = """
      line 1: ambiguous: 100.25 or 120.05
      line 2: ambiguous: 100.25 or 120.05
      audited 3 lines: 2 listed

      """
    expect run_command("audit shop", input: input) == CommandResult { exit_code: 1, stdout }
  })
}

test "audit lists a phrase with a direction mark, unless its line is malformed" with scenarios {
  with_tool(() => {
    input = """
      109\t{reordered_phrase}
      109\tRupees One Hundred Nine Only
      5\tRupees Five Only\u{200e}
      6\t\u{200f}Rupees Five Only
      40\tRupees Fourty\u{61c} Only
      five\tRupees \u{202e}Five\u{202c} Only
      5\tRupees Fi\u{200d}ve\u{200b} Only

      """
    stdout = """
      line 1: direction mark
      line 3: direction mark
      line 4: direction mark
      line 5: direction mark
      line 6: malformed
      audited 7 lines: 5 listed

      """
    expect run_command("audit en", input: input) == CommandResult { exit_code: 1, stdout }
  })
}

test "audit puts a mark before an ambiguity, and knows spellings that are run together"
    with scenarios {
  with_tool(() => {
    write_file("draft", english_text_with([("Thirteen", "Fourteen")]))
    input = """
      14\tRupees Fourteen\u{200e} Only
      14\tRupees Fourteen Only
      5\tLacsINR Five
      5\tRupees FiveLak
      2,00,000\tINRTwoLacs

      """
    stdout = """
      line 1: direction mark
      line 2: ambiguous: 13.00 or 14.00
      line 3: unreadable
      line 4: unknown word: "FiveLak"
      audited 5 lines: 4 listed

      """
    expect run_command("audit draft", input: input) == CommandResult { exit_code: 1, stdout }
  })
}

test "audit skips a byte-order mark, and goes on after a line that isn't UTF-8" with scenarios {
  with_tool(() => {
    input = concat(["\u{feff}1\tRupees One Only\n1\tOn\u{1b}", [0xff], "\n2\tRupees Two Only\n"])
    expect run_command("audit en", input: input) == CommandResult {
      exit_code: 1,
      stdout: "line 2: unknown word: \"On\\x1b\u{fffd}\"\naudited 3 lines: 1 listed\n",
    }
  })
}

test "audit ends with 2 if an also line is malformed" with scenarios {
  with_tool(() => {
    write_file("shop", english_and_also([], [`100..999 by 100 = hundred | hundred {rest}`], []))
    audited = run_command("audit shop", input: "100\tRupees Hundred Only\n")
    expect audited.exit_code == 2 and audited.stdout == ""
    expect audited.stderr.ends_with(": the pattern leaves out the count\n")
  })
}
