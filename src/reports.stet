// Builds the reports that `compare`, `check` and `audit` print.
import io
import ./amount { figures }
import ./audit
import ./boundaries
import ./coverage
import ./grammar { Grammar }
import ./legacy { Legacy }
import ./letters { letters_of }
import ./needs { Needs }
import ./release
import ./stdio
import ./writer

pub data Report { findings: List<Text>, summary: Text }

// Lists the landmarks at which a receipt would change, if the grammar replaced the C module's fixed
// pattern.
pub fn compare(grammar: Grammar) -> Report {
  amounts = boundaries.landmarks(Needs.of(grammar))
  var findings = List<Text>()
  for total in amounts {
    before = Legacy.fixed_wording(total)
    after = (release.release(grammar, total).phrase) catch e { "(withheld: {e.reason()})" }
    if after != before {
      findings.push("{figures(total)}\n  old: {before}\n  new: {after}")
    }
  }

  summary = "compared {amounts.size} amounts: {findings.size} changed"
  Report { findings, summary }
}

// Lists all the wording that's missing, and the sample phrases that don't read back.
pub fn check(grammar: Grammar) -> Report {
  needs = Needs.of(grammar)
  missing = coverage.gaps(needs).map(gap => "missing: {gap.description()}")

  amounts = boundaries.samples(needs)
  var unclear = List<Text>(), listed = Set<Text>(), withheld = 0
  for total in amounts {
    _ = release.release(grammar, total) catch e {
      withheld += 1
      label = match e {
        :missing_word(_) | :missing_rule(_, _) => continue
        :ambiguous(_) => "ambiguous"
        :misread(_) | :unreadable => "wrong"
      }

      // Amounts that share a phrase are one finding.
      draft = writer.draft(grammar, total) catch _ { panic("this phrase was just written") }
      if listed.add(letters_of(draft.usual)) {
        unclear.push("{label}: {figures(total)} is \"{draft.usual}\", but {e.reason()}")
      }
    }
  }

  summary = "tried {amounts.size} amounts: {withheld} withheld"
  Report { findings: missing + unclear, summary }
}

// Lists the lines of standard input whose words don't mean their figures alone.
pub fn audit_input(grammar: Grammar) -> Report {
  // Each line is examined once, in order and by this grammar.
  claim before audit.examine(used, text) {
    identical(used, grammar)
      and last io.Reader.read_line returned some(line)
      and text == line.utf8_lossy()
      and io.Reader.read_line.calls.size == audit.examine.calls.size + 1
  }

  // None is left out, and the report is clean just when they all pass.
  claim if succeeds {
    last io.Reader.read_line returned none
      and io.Reader.read_line.calls.size == audit.examine.calls.size + 1
      and result.findings.is_empty() == (not audit.examine returned some(_))
  }

  claim if fails { io.Reader.read_line failed _ }

  var findings = List<Text>(), line_number = 0
  stdio.for_each_line(line => {
    line_number += 1
    if audit.examine(grammar, line) is some(finding) {
      findings.push("line {line_number}: {finding.description()}")
    }
  })

  summary = "audited {line_number} lines: {findings.size} listed"
  Report { findings, summary }
}
