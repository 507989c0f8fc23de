// What happens when a grammar can't be used. Each command's own tests are in commands/.
import server/scenarios { CommandResult, run_command, write_file }
import ./samples { english_line_of, english_text_with, unfinished_english }
import ./commands/tool { with_tool }

test "a grammar that can't be used ends the run with 2" with scenarios {
  with_tool(() => {
    write_file("bad", "[words]\nlakh\n")
    expect run_command("spell bad 1") == CommandResult {
      exit_code: 2,
      stderr: "rupee-words: bad:2: expected [SECTION] or KEY = VALUE\n",
    }

    expect run_command("spell absent 1")
      == CommandResult { exit_code: 2, stderr: "rupee-words: absent: no such file or folder\n" }
    expect run_command("spell").exit_code == 2
  })
}

test "a line of [amount] that's repeated ends the run with 2" with scenarios {
  with_tool(() => {
    write_file(
      "draft",
      unfinished_english().replace("[number]", "paise = paise \{paise}\n[number]"),
    )
    expect run_command("spell draft 5")
      == CommandResult { exit_code: 2, stderr: "rupee-words: draft:5: paise is repeated\n" }
  })
}

test "a comment that touches a word is refused, and never printed" with scenarios {
  with_tool(() => {
    write_file("draft", english_text_with([("lakh = Lakh", "lakh = Lakh// or Lac?")]))
    line = english_line_of("lakh = Lakh")
    expect run_command("spell draft 100000") == CommandResult {
      exit_code: 2,
      stderr: "rupee-words: draft:{line}: a comment needs a line of its own\n",
    }
  })
}

test "a note after a word, or a second line run into it, ends any command with 2" with scenarios {
  with_tool(() => {
    lakh_line = english_line_of("lakh = Lakh")
    for (text, line) in [
      (english_text_with([("\nlakh = Lakh", "\nlakh = Lakh # check this")]), lakh_line),
      (
        english_text_with([("\nlakh = Lakh", "\nlakh = Lakh\nalso lakh = Lac also lakh = Lacs")]),
        lakh_line + 1,
      ),
      ("[words]\nlakh = लाख # check this", 2),
      ("[words]\n\nonly = मात्र also only = केवल", 3),
    ] {
      write_file("draft", text)
      stderr = "rupee-words: draft:{line}: a word can't hold # or =\n"
      for command in [
        "spell draft 5 100000",
        "read draft Five",
        "audit draft",
        "check draft",
        "compare draft",
      ] {
        expect run_command(command) == CommandResult { exit_code: 2, stderr }
      }
    }
  })
}
