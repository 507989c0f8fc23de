// Reports for whoever writes a grammar.
import ./amount { figures }
import ./boundaries
import ./grammar { Grammar }
import ./legacy { Legacy }
import ./release

pub data Report { findings: List<Text>, summary: Text }

// Lists the grouping boundaries at which a receipt would change, if the grammar replaced the C
// module's fixed pattern.
pub fn compare(grammar: Grammar) -> Report {
  amounts = boundaries.grouping_boundaries(grammar)
  var findings = List<Text>()
  for total in amounts {
    before = Legacy.fixed_wording(total)
    after = (release.release(grammar, total).phrase) catch e { "(withheld: {e.reason()})" }
    if after != before {
      findings.push("{figures(total)}\n  old: {before}\n  new: {after}")
    }
  }

  summary = "compared {amounts.size} amounts: {findings.size} changed"
  Report { findings, summary }
}
