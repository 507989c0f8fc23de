// Runs `spell --omit`.
import server/scenarios { CommandResult, run_command, write_file }
import ../samples { english_text_with, hindi_text, tamil_text }
import ./tool { with_tool }

test "spell leaves out the words that --omit names" with scenarios {
  with_tool(() => {
    stdout = """
      500.00\tFive Hundred Only
      1,50,000.25\tOne Lakh Fifty Thousand and Twenty Five Paise Only
      0.50\tZero and Fifty Paise Only
      0.00\tZero Only

      """
    expect run_command("spell --omit rupees en 500 1,50,000.25 0.50 0") == CommandResult { stdout }
    expect run_command("audit en", input: stdout)
      == CommandResult { stdout: "audited 4 lines: 0 listed\n" }

    write_file("hi", hindi_text)
    expect run_command("spell --omit only hi 150000 1.49")
      == CommandResult { stdout: "1,50,000.00\tएक लाख पचास हज़ार रुपये\n1.49\tएक रुपया और उनचास पैसे\n" }
  })
}

test "spell words a Tamil cheque" with scenarios {
  with_tool(() => {
    write_file("ta", tamil_text)
    stdout = """
      500.00\tஐந்நூறு
      1.50\tஒன்று மற்றும் ஐம்பது பைசா
      0.01\tஒரு பைசா
      21,250.00\tஇருபத்து ஓராயிரத்து இருநூற்று ஐம்பது

      """
    expect run_command("spell --omit rupees,only ta 500 1.50 0.01 21,250")
      == CommandResult { stdout }
  })
}

test "the keys may come in any order, twice, unused or in several options" with scenarios {
  with_tool(() => {
    for keys in ["only,rupees,only", "rupees,lakh,only", "rupees --omit=only"] {
      expect run_command("spell --omit {keys} en", input: "20000000\nfive\n7.5\n")
        == CommandResult {
          exit_code: 1,
          stdout: "2,00,00,000.00\tTwo Crore\n7.50\tSeven and Fifty Paise\n",
          stderr: run_command("spell en five").stderr,
        }
    }
  })
}

test "--omit keeps dashes, commas and the same letters in another word" with scenarios {
  with_tool(() => {
    write_file("dashed", english_text_with([
      ("[number]", `also both = rupees {rupees} {paise} paise only` + "\n[number]"),
      (`#0 {rest}`, `#0-{rest}`),
      (`lakh {rest}`, `lakh, {rest}`),
    ]))
    expect run_command("spell --omit and dashed 7000 7000.05") == CommandResult {
      stdout: "7,000.00\tRupees Seven Thousand Only\n"
        + "7,000.05\tRupees Seven Thousand Five Paise Only\n",
    }

    expect run_command("spell --omit rupees,only dashed 2500042")
      == CommandResult { stdout: "25,00,042.00\tTwenty-Five Lakh, Forty-Two\n" }
  })
}

test "spell withholds a phrase that --omit would turn into another amount" with scenarios {
  with_tool(() => {
    expect run_command("spell --omit lakh en 100000 150000 1 99999") == CommandResult {
      exit_code: 1,
      stdout: "1.00\tRupees One Only\n"
        + "99,999.00\tRupees Ninety Nine Thousand Nine Hundred Ninety Nine Only\n",
      stderr: "rupee-words: 1,00,000.00 is withheld: its wording reads back as 1.00\n"
        + "rupee-words: 1,50,000.00 is withheld: its wording doesn't read back\n",
    }
  })
}

test "a key that's empty or has no word ends the run with 2" with scenarios {
  with_tool(() => {
    write_file("draft", english_text_with([("\nlakh = Lakh", "\nlakh =")]))
    for (keys, complaint) in [
      ("rupees,onyl", `the grammar has no word for "onyl"`),
      ("'rupees, only'", `the grammar has no word for " only"`),
      ("lakh", `the grammar has no word for "lakh"`),
      ("only,", "a key is empty"),
      ("''", "a key is empty"),
      (",Only,Only", `a key is empty; the grammar has no word for "Only"`),
    ] {
      refusal = CommandResult { exit_code: 2, stderr: "rupee-words: --omit: {complaint}\n" }
      expect run_command("spell --omit {keys} draft 500") == refusal
      expect run_command("spell --omit {keys} draft") == refusal
    }
  })
}
