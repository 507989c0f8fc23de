// Runs `compare`.
import server/scenarios { CommandResult, run_command, write_file }
import ../samples { english_text_with, in_english }
import ./tool { with_tool }

test "compare lists the amounts whose wording would change" with scenarios {
  with_tool(() => {
    expect run_command("compare en")
      == CommandResult { stdout: "compared 119 amounts: 0 changed\n" }

    write_file("short", english_text_with([(`paise = rupees {rupees} and`, "paise =")]))
    var stdout = ""
    for paise in 1..100 {
      // Those with a word of their own, and the boundary at the rupee.
      if paise > 20 and paise % 10 != 0 and paise != 99 { continue }
      stdout.add("""
        0.{paise.zero_pad(2)}
          old: Rupees Zero and {in_english(paise)} Paise Only
          new: {in_english(paise)} Paise Only

        """)
    }

    stdout.add("compared 119 amounts: 28 changed\n")
    expect run_command("compare short") == CommandResult { exit_code: 1, stdout }
  })
}

test "compare lists a word that's mistyped or left out, though no boundary has it" with scenarios {
  with_tool(() => {
    for (line, after) in [
      ("14 = Forteen", "Rupees Zero and Forteen Paise Only"),
      ("", "(withheld: the word for 14 is missing)"),
    ] {
      write_file("draft", english_text_with([("14 = Fourteen", line)]))
      stdout = """
        0.14
          old: Rupees Zero and Fourteen Paise Only
          new: {after}
        compared 119 amounts: 1 changed

        """
      expect run_command("compare draft") == CommandResult { exit_code: 1, stdout }
    }
  })
}

test "compare lists both amounts that share a word" with scenarios {
  with_tool(() => {
    write_file("draft", english_text_with([("Thirteen", "Fourteen")]))
    stdout = """
      0.13
        old: Rupees Zero and Thirteen Paise Only
        new: (withheld: its wording could also mean 0.14)
      0.14
        old: Rupees Zero and Fourteen Paise Only
        new: (withheld: its wording could also mean 0.13)
      compared 119 amounts: 2 changed

      """
    expect run_command("compare draft") == CommandResult { exit_code: 1, stdout }
  })
}

test "compare lists a mistyped word that's only used for lakhs" with scenarios {
  with_tool(() => {
    var added = "[lakhs]\n1..19 = #.lakhs\n20..99 = \{count:number}\n[words]"
    for count in 1..=19 { added.add("\n{count}.lakhs = {in_english(count)}") }
    write_file("draft", english_text_with([
      (`{count} lakh`, `{count:lakhs} lakh`),
      ("[words]", added),
      ("14.lakhs = Fourteen", "14.lakhs = Forteen"),
    ]))
    stdout = """
      14,00,000.00
        old: Rupees Fourteen Lakh Only
        new: Rupees Forteen Lakh Only
      compared 138 amounts: 1 changed

      """
    expect run_command("compare draft") == CommandResult { exit_code: 1, stdout }
  })
}
