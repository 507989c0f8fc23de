// Runs `read`.
import server/scenarios { CommandResult, run_command, write_file }
import ../samples { english_text_with, reordered_phrase }
import ./tool { with_tool }

test "read prints an amount only if the phrase has exactly one" with scenarios {
  with_tool(() => {
    expect run_command("read en 'rupees two crore and five paise only'")
      == CommandResult { stdout: "2,00,00,000.05\n" }
    expect run_command("read en 'rupees two million only'") == CommandResult {
      exit_code: 1,
      stderr: "rupee-words: the phrase isn't an amount in this grammar\n",
    }

    write_file("draft", english_text_with([("Seventy", "Sixty")]))
    expect run_command("read draft 'Rupees Sixty Only'") == CommandResult {
      exit_code: 1,
      stderr: "rupee-words: the phrase could mean 60.00 or 70.00\n",
    }
  })
}

test "read gives both meanings of a phrase that has also spellings" with scenarios {
  with_tool(() => {
    write_file("draft", english_text_with([("Thirteen", "Fourteen")]))
    expect run_command("read draft 'Rs. Fourteen Lacs'") == CommandResult {
      exit_code: 1,
      stderr: "rupee-words: the phrase could mean 13,00,000.00 or 14,00,000.00\n",
    }
  })
}

test "read refuses a phrase with a direction mark" with scenarios {
  with_tool(() => {
    expect run_command("read en '{reordered_phrase}'") == CommandResult {
      exit_code: 1,
      stderr: "rupee-words: the phrase has a mark that changes the direction of text\n",
    }
  })
}
