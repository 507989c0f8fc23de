// Runs `spell`. Its option --omit is in omit.tests.
import server/scenarios { CommandResult, run_command, write_file }
import ../samples { english_text_with, merchants_english, without_also_lines }
import ./tool { with_tool }

test "spell takes its amounts from the arguments, or else from standard input" with scenarios {
  with_tool(() => {
    stdout = "1,50,000.00\tRupees One Lakh Fifty Thousand Only\n"
      + "0.50\tRupees Zero and Fifty Paise Only\n"
    expect run_command("spell en 150000 0.5", input: "7") == CommandResult { stdout }
    expect run_command("spell en", input: " 1,50,000\r\n0.50") == CommandResult { stdout }
    expect run_command("spell en") == CommandResult {}
  })
}

test "spell keeps the order of its lines and their repeats, after a byte-order mark"
    with scenarios {
  with_tool(() => {
    stdout = "2.00\tRupees Two Only\n1.00\tRupees One Only\n1.00\tRupees One Only\n"
    expect run_command("spell en", input: "\u{feff}2\n1\n1\n") == CommandResult { stdout }
  })
}

test "spell refuses a line that isn't an amount, and goes on" with scenarios {
  with_tool(() => {
    expect run_command("spell en", input: "1.005\n5\n") == CommandResult {
      exit_code: 1,
      stdout: "5.00\tRupees Five Only\n",
      stderr: "rupee-words: \"1.005\" isn't an amount: it has more than two decimal places\n",
    }

    refused = run_command("spell en", input: concat(["\n-5\n", [0xff]]))
    expect refused.exit_code == 1 and refused.stdout == ""
    expect refused.stderr.count("isn't an amount") == 3
  })
}

test "spell takes leading zeros and the largest amount, but no more, and no Western commas"
    with scenarios {
  with_tool(() => {
    input = "007\n150,000\n\n92233720368547758.07\n92233720368547758.08\n1.005\n 99,99,999.9\r\n"
    stdout = "7.00\tRupees Seven Only\n"
      + "92,23,37,20,36,85,47,758.07\tRupees Nine Hundred Twenty Two Crore Thirty Three Lakh "
      + "Seventy Two Thousand Thirty Six Crore Eighty Five Lakh Forty Seven Thousand "
      + "Seven Hundred Fifty Eight and Seven Paise Only\n"
      + "99,99,999.90\tRupees Ninety Nine Lakh Ninety Nine Thousand Nine Hundred Ninety Nine "
      + "and Ninety Paise Only\n"
    spelled = run_command("spell en", input: input)
    expect spelled.exit_code == 1 and spelled.stdout == stdout
    expect spelled.stderr.contains("Indian places")
  })
}

test "spell withholds a phrase, says why, and goes on" with scenarios {
  with_tool(() => {
    write_file("draft", english_text_with([("lakh = Lakh", "lakh ="), ("Seventy", "Sixty")]))
    expect run_command("spell draft 100000 60 5") == CommandResult {
      exit_code: 1,
      stdout: "5.00\tRupees Five Only\n",
      stderr: "rupee-words: 1,00,000.00 is withheld: the word for lakh is missing\n"
        + "rupee-words: 60.00 is withheld: its wording could also mean 70.00\n",
    }
  })
}

test "spell takes a placeholder for a missing word, but prints other symbols" with scenarios {
  with_tool(() => {
    write_file("draft", without_also_lines(english_text_with([
      ("= Thousand", "= '?? ??'"),
      ("= Lakh", "= ?"),
      ("= Crore", `= ""`),
      ("= Rupees", "= ₹"),
      ("= and", "= &"),
      ("= Only", "= /-"),
    ])))
    expect run_command("spell draft 100000 5.50 2,00,00,000 3000 900") == CommandResult {
      exit_code: 1,
      stdout: "5.50\t₹ Five & Fifty Paise /-\n900.00\t₹ Nine Hundred /-\n",
      stderr: "rupee-words: 1,00,000.00 is withheld: the word for lakh is missing\n"
        + "rupee-words: 2,00,00,000.00 is withheld: the word for crore is missing\n"
        + "rupee-words: 3,000.00 is withheld: the word for thousand is missing\n",
    }
  })
}

test "spell prints no also line, but reads back by them" with scenarios {
  with_tool(() => {
    added = "[words]\nalso 90 = Nineteen\nalso 20 = TWENTY"
    write_file("shop", merchants_english().replace("[words]", added))
    stdout = """
      90.00\tRupees Ninety Only
      20.00\tRupees Twenty Only
      1,500.00\tRupees One Thousand Five Hundred Only
      1,00,105.00\tRupees One Lakh One Hundred Five Only
      0.50\tRupees Zero and Fifty Paise Only

      """
    expect run_command("spell shop 19 90 20 1500 100105 0.50") == CommandResult {
      exit_code: 1,
      stdout,
      stderr: "rupee-words: 19.00 is withheld: its wording could also mean 90.00\n",
    }
  })
}

test "also lines fill no gap for spell, though read uses them" with scenarios {
  with_tool(() => {
    text = merchants_english().replace("\n1,000..", "\n//").replace("\nlakh = Lakh", "\nlakh =")
    write_file("shop", text)
    expect run_command("spell shop 100000 1500 105") == CommandResult {
      exit_code: 1,
      stdout: "105.00\tRupees One Hundred Five Only\n",
      stderr: "rupee-words: 1,00,000.00 is withheld: the word for lakh is missing\n"
        + "rupee-words: 1,500.00 is withheld: [number] has no rule for 1500\n",
    }

    expect run_command("read shop 'Rs. Two Lac Fifteen Hundred'")
      == CommandResult { stdout: "2,01,500.00\n" }
  })
}
