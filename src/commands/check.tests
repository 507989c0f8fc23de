// Runs `check`.
import server/scenarios { CommandResult, run_command, write_file }
import ../amount { figures }
import ../samples { english_text_with, in_english, unfinished_english, without_also_lines }
import ./tool { with_tool }

test "check lists missing and ambiguous wording" with scenarios {
  with_tool(() => {
    expect run_command("check en") == CommandResult { stdout: "tried 1464 amounts: 0 withheld\n" }

    write_file("draft", english_text_with([
      ("[words]", "1,00,00,002 = rare\n2,00,00,000 = 1 crore\n[words]"),
    ]))
    checked = run_command("check draft")
    expect checked.exit_code == 1
    expect checked.stdout.lines()[..2] == [
      "missing: the word for rare",
      `ambiguous: 1,00,00,000.00 is "Rupees One Crore Only", but its wording could also mean 2,00,00,000.00`,
    ]
  })
}

test "check lists a missing word, a missing run of words and a missing rule" with scenarios {
  with_tool(() => {
    write_file("draft", unfinished_english())
    stdout = """
      missing: the word for 13
      missing: the words for #.big, where # is 100..999
      missing: a rule in [number] for 1000..92233720368547758
      tried 963 amounts: 568 withheld

      """
    expect run_command("check draft") == CommandResult { exit_code: 1, stdout }
  })
}

test "a report that lists just one thing exits with 1" with scenarios {
  with_tool(() => {
    write_file("draft", english_text_with([("14 = Fourteen", "")]))
    expect run_command("check draft") == CommandResult {
      exit_code: 1,
      stdout: "missing: the word for 14\ntried 1464 amounts: 14 withheld\n",
    }
  })
}

test "check lists a placeholder as a missing word" with scenarios {
  with_tool(() => {
    write_file("draft", english_text_with([("Fourteen", "???")]))
    expect run_command("check draft") == CommandResult {
      exit_code: 1,
      stdout: "missing: the word for 14\ntried 1464 amounts: 14 withheld\n",
    }
  })
}

test "check lists one word for two numbers, however far into a rule they are" with scenarios {
  set_time_limit(120s)
  with_tool(() => {
    var added = "[words]"
    for number in 100..=999 { added.add("\n{number} = {in_english(number)}") }
    write_file("draft", english_text_with([
      (`100..999 by 100 = {count} hundred | {count} hundred {rest}`, "100..999 = #"),
      ("[words]", added),
      ("600 = Six Hundred", "600 = Five Hundred"),
    ]))
    stdout = """
      ambiguous: 500.00 is "Rupees Five Hundred Only", but its wording could also mean 600.00
      tried 2345 amounts: 2 withheld

      """
    expect run_command("check draft") == CommandResult { exit_code: 1, stdout }
  })
}

test "check lists the round sums whose paise run into their rupees" with scenarios {
  with_tool(() => {
    no_and = (`both = rupees {rupees} and`, `both = rupees {rupees}`)
    write_file("draft", without_also_lines(english_text_with([no_and])))
    var stdout = ""
    for rupees in [100, 1_000, 100_000, 10_000_000] {
      for paise in 21..100 {
        units = paise % 10
        if units == 0 { continue }
        (total, other) = (rupees * 100 + paise, (rupees + paise - units) * 100 + units)
        phrase = "Rupees {in_english(rupees)} {in_english(paise)} Paise Only"
        stdout.add("ambiguous: {figures(total)} is \"{phrase}\", ")
        stdout.add("but its wording could also mean {figures(other)}\n")
      }
    }

    stdout.add("tried 1464 amounts: 288 withheld\n")
    expect run_command("check draft") == CommandResult { exit_code: 1, stdout }
  })
}
