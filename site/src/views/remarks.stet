// The remarks under the table: the cautions, and who a plain average would have paid.
import ../advice { listed }
import ../caution_words { worded_cautions }
import ../report { Report }
import ../state/findings

pub view Remarks(report: Report) {
  live blamed = report.wrongly_blamed(findings.budget)

  for caution in worded_cautions(report, findings.budget) {
    <p class="remark unsplit">{caution}</p>
  }
  if not @blamed.is_empty() {
    <p class="remark plume">
      "A plain average of the readings would have sent money to {listed(@blamed)}."
    </p>
  }
}
