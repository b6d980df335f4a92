// What the page has found for the period that's being ranked.
import ../advice { choose }
import ../report { report_on }
import ./readings
import ./timeline

// How many neighborhoods there's money for.
pub var budget: Size = 2

pub live report = report_on(readings.winter, timeline.in_view)
pub live standings = @report?.standings else []
pub live chosen = choose(@standings, @budget).map(standing => standing.neighborhood)

pub fn set_budget(count: Size) { @budget = count }
