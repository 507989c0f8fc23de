// Reports for whoever writes a grammar.
import ./amount { figures }
import ./boundaries
import ./coverage
import ./grammar { Grammar }
import ./legacy { Legacy }
import ./letters { letters_of }
import ./needs { Needs }
import ./release
import ./writer

pub data Report { findings: List<Text>, summary: Text }

// Lists the landmarks at which a receipt would change, if the grammar replaced the C module's fixed
// pattern.
pub fn compare(grammar: Grammar) -> Report {
  amounts = boundaries.landmarks(Needs.of(grammar))
  var findings = List<Text>()
  for total in amounts {
    before = Legacy.fixed_wording(total)
    after = (release.release(grammar, total).phrase) catch e { "(withheld: {e.reason()})" }
    if after != before {
      findings.push("{figures(total)}\n  old: {before}\n  new: {after}")
    }
  }

  summary = "compared {amounts.size} amounts: {findings.size} changed"
  Report { findings, summary }
}

// Lists all the wording that's missing, and the sample phrases that don't read back.
pub fn check(grammar: Grammar) -> Report {
  needs = Needs.of(grammar)
  missing = coverage.gaps(needs).map(gap => "missing: {gap.description()}")

  amounts = boundaries.samples(needs)
  var unclear = List<Text>(), listed = Set<Text>(), withheld = 0
  for total in amounts {
    _ = release.release(grammar, total) catch e {
      withheld += 1
      label = match e {
        :missing_word(_) | :missing_rule(_, _) => continue
        :ambiguous(_) => "ambiguous"
        :misread(_) | :unreadable => "wrong"
      }

      // Amounts that share a phrase are one finding.
      draft = writer.draft(grammar, total) catch _ { panic("this phrase was just written") }
      if listed.add(letters_of(draft.usual)) {
        unclear.push("{label}: {figures(total)} is \"{draft.usual}\", but {e.reason()}")
      }
    }
  }

  summary = "tried {amounts.size} amounts: {withheld} withheld"
  Report { findings: missing + unclear, summary }
}
