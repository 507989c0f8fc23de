// These tests run the real main, and the real C module, on a simulated machine.
import server/scenarios { CommandResult, run_command, write_file }
import ./amount { Natural }
import ./legacy { Legacy }
import ./samples { english_text, english_text_with }

fn with_tool(scene: fn()) {
  scenarios.run(main, autostart: false, files: [("en", english_text)], scene)
}

test "spell takes its amounts from the arguments, or else from standard input" with scenarios {
  with_tool(() => {
    stdout = "1,50,000.00\tRupees One Lakh Fifty Thousand Only\n"
      + "0.50\tRupees Zero and Fifty Paise Only\n"
    expect run_command("spell en 150000 0.5", input: "7") == CommandResult { stdout }
    expect run_command("spell en", input: " 1,50,000\r\n0.50") == CommandResult { stdout }
    expect run_command("spell en") == CommandResult {}
  })
}

test "spell keeps the order of its lines and their repeats, after a byte-order mark"
    with scenarios {
  with_tool(() => {
    stdout = "2.00\tRupees Two Only\n1.00\tRupees One Only\n1.00\tRupees One Only\n"
    expect run_command("spell en", input: "\u{feff}2\n1\n1\n") == CommandResult { stdout }
  })
}

test "spell withholds a phrase, says why, and goes on" with scenarios {
  with_tool(() => {
    write_file("draft", english_text_with([("lakh = Lakh", "lakh ="), ("Seventy", "Sixty")]))
    expect run_command("spell draft 100000 60 5") == CommandResult {
      exit_code: 1,
      stdout: "5.00\tRupees Five Only\n",
      stderr: "rupee-words: 1,00,000.00 is withheld: the word for lakh is missing\n"
        + "rupee-words: 60.00 is withheld: its wording could also mean 70.00\n",
    }
  })
}

test "spell refuses a line that isn't an amount, and goes on" with scenarios {
  with_tool(() => {
    expect run_command("spell en", input: "1.005\n5\n") == CommandResult {
      exit_code: 1,
      stdout: "5.00\tRupees Five Only\n",
      stderr: "rupee-words: \"1.005\" isn't an amount: it has more than two decimal places\n",
    }

    refused = run_command("spell en", input: concat(["\n-5\n", [0xff]]))
    expect refused.exit_code == 1 and refused.stdout == ""
    expect refused.stderr.count("isn't an amount") == 3
  })
}

test "a grammar that can't be used ends the run with 2" with scenarios {
  with_tool(() => {
    write_file("bad", "[words]\nlakh\n")
    expect run_command("spell bad 1") == CommandResult {
      exit_code: 2,
      stderr: "rupee-words: bad:2: expected [SECTION] or KEY = VALUE\n",
    }

    expect run_command("spell absent 1")
      == CommandResult { exit_code: 2, stderr: "rupee-words: absent: no such file or folder\n" }
    expect run_command("spell").exit_code == 2
  })
}

test "read prints an amount only if the phrase has exactly one" with scenarios {
  with_tool(() => {
    expect run_command("read en 'rupees two crore and five paise only'")
      == CommandResult { stdout: "2,00,00,000.05\n" }
    expect run_command("read en 'rupees two million only'") == CommandResult {
      exit_code: 1,
      stderr: "rupee-words: the phrase isn't an amount in this grammar\n",
    }

    write_file("draft", english_text_with([("Seventy", "Sixty")]))
    expect run_command("read draft 'Rupees Sixty Only'") == CommandResult {
      exit_code: 1,
      stderr: "rupee-words: the phrase could mean 60.00 or 70.00\n",
    }
  })
}

test "compare lists the amounts whose wording would change" with scenarios {
  with_tool(() => {
    expect run_command("compare en")
      == CommandResult { stdout: "compared 119 amounts: 0 changed\n" }

    write_file("short", english_text_with([(`paise = rupees {rupees} and`, "paise =")]))
    var stdout = ""
    for paise in 1..100 {
      // Those with a word of their own, and the boundary at the rupee.
      if paise > 20 and paise % 10 != 0 and paise != 99 { continue }
      stdout.add("""
        0.{paise.zero_pad(2)}
          old: Rupees Zero and {in_english(paise)} Paise Only
          new: {in_english(paise)} Paise Only

        """)
    }

    stdout.add("compared 119 amounts: 28 changed\n")
    expect run_command("compare short") == CommandResult { exit_code: 1, stdout }
  })
}

test "check lists missing and ambiguous wording" with scenarios {
  with_tool(() => {
    expect run_command("check en") == CommandResult { stdout: "tried 1072 amounts: 0 withheld\n" }

    write_file("draft", english_text_with([
      ("[words]", "1,00,00,002 = rare\n2,00,00,000 = 1 crore\n[words]"),
    ]))
    checked = run_command("check draft")
    expect checked.exit_code == 1
    expect checked.stdout.lines()[..2] == [
      "missing: the word for rare",
      `ambiguous: 1,00,00,000.00 is "Rupees One Crore Only", but its wording could also mean 2,00,00,000.00`,
    ]
  })
}

test "compare lists a word that's mistyped or left out, though no boundary has it" with scenarios {
  with_tool(() => {
    for (line, after) in [
      ("14 = Forteen", "Rupees Zero and Forteen Paise Only"),
      ("", "(withheld: the word for 14 is missing)"),
    ] {
      write_file("draft", english_text_with([("14 = Fourteen", line)]))
      stdout = """
        0.14
          old: Rupees Zero and Fourteen Paise Only
          new: {after}
        compared 119 amounts: 1 changed

        """
      expect run_command("compare draft") == CommandResult { exit_code: 1, stdout }
    }
  })
}

test "compare lists a mistyped word that's only used for lakhs" with scenarios {
  with_tool(() => {
    var added = "[lakhs]\n1..19 = #.lakhs\n20..99 = \{count:number}\n[words]"
    for count in 1..=19 { added.add("\n{count}.lakhs = {in_english(count)}") }
    write_file("draft", english_text_with([
      (`{count} lakh`, `{count:lakhs} lakh`),
      ("[words]", added),
      ("14.lakhs = Fourteen", "14.lakhs = Forteen"),
    ]))
    stdout = """
      14,00,000.00
        old: Rupees Fourteen Lakh Only
        new: Rupees Forteen Lakh Only
      compared 138 amounts: 1 changed

      """
    expect run_command("compare draft") == CommandResult { exit_code: 1, stdout }
  })
}

test "check lists one word for two numbers, however far into a rule they are" with scenarios {
  with_tool(() => {
    var added = "[words]"
    for number in 100..=999 { added.add("\n{number} = {in_english(number)}") }
    write_file("draft", english_text_with([
      (`100..999 by 100 = {count} hundred | {count} hundred {rest}`, "100..999 = #"),
      ("[words]", added),
      ("600 = Six Hundred", "600 = Five Hundred"),
    ]))
    stdout = """
      ambiguous: 500.00 is "Rupees Five Hundred Only", but its wording could also mean 600.00
      tried 1953 amounts: 2 withheld

      """
    expect run_command("check draft") == CommandResult { exit_code: 1, stdout }
  })
}

// The C module's words for a number.
fn in_english(number: Natural) -> Text {
  Legacy.fixed_wording(number * 100).trim_prefix("Rupees ").trim_suffix(" Only")
}

test "a report that lists just one thing exits with 1" with scenarios {
  with_tool(() => {
    write_file("draft", english_text_with([("14 = Fourteen", "")]))
    expect run_command("check draft") == CommandResult {
      exit_code: 1,
      stdout: "missing: the word for 14\ntried 1072 amounts: 10 withheld\n",
    }
  })
}

test "a comment that touches a word is refused, and never printed" with scenarios {
  with_tool(() => {
    write_file("draft", english_text_with([("lakh = Lakh", "lakh = Lakh// or Lac?")]))
    expect run_command("spell draft 100000") == CommandResult {
      exit_code: 2,
      stderr: "rupee-words: draft:47: a comment needs a line of its own\n",
    }
  })
}
