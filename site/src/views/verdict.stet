// The answer for the period: where the money should go, and the ranking behind that.
import ../advice { headline }
import ../calendar { length_text }
import ../hour_words { words_for }
import ../link { largest_budget }
import ../state/findings
import ../state/selection
import ../state/timeline
import ./ranking_table { RankingTable }
import ./remarks { Remarks }
import ./valley { Valley }

pub view Verdict() {
  <section class="panel" aria-label="Verdict">
    <Valley report={findings.report}/>
    <RankedPeriod/>
    <h2 id="headline" aria-live="polite">
      if findings.report is some(report) {
        "{headline(report.standings, findings.budget)}"
      } else {
        "Inventing the winter…"
      }
    </h2>
    <Budget/>
    <RankingTable/>
    if findings.report is some(report) { <Remarks report={report}/> }
  </section>
}

view RankedPeriod() {
  live counted = findings.hours.runs(findings.period).sum(run => run.length())

  <div class="period">
    <p id="ranked-period" tabindex="-1">
      if selection.period is none { "In view: " } else { "Selected: " }
      <b>{findings.period.text()}</b>
      " · {length_text(findings.period.length())}"
    </p>
    <p id="counted">
      "Hours: "
      <b>{words_for(findings.hours).name}</b>
      match @counted {
        0 => " · no minute counts"
        else => " · {@counted.with_noun("minute counts", "minutes count")}"
      }
    </p>
    if selection.period is some(period) {
      <button class="link" on.click={timeline.show(period)}>"Zoom to it"</button>
      <button class="link" on.click={selection.set(none)}>"Clear"</button>
    } else {
      <span>"Drag across the lanes to rank any other period."</span>
    }
  </div>
}

view Budget() {
  <div class="budget" role="group" aria-label="Budget">
    "Money for"
    <span class="segmented">
      for count in 1..=largest_budget {
        <button
          class="small"
          aria-label="Money for {count}"
          aria-pressed={findings.budget == count}
          on.click={findings.set_budget(count)}
        >
          "{count}"
        </button>
      }
    </span>
    if findings.budget == 1 { "neighborhood" } else { "neighborhoods" }
  </div>
}
