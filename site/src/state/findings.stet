// What the page has found for the period and the hours that are being ranked.
import ../advice { paid_neighborhoods }
import ../hours { Hours }
import ../link { Budget, Link }
import ../report { report_on }
import ./readings
import ./selection
import ./timeline

// How many neighborhoods there's money for.
pub var budget: Budget = Link {}.budget

pub var hours: Hours = Link {}.hours

pub live period = selection.period else timeline.in_view
pub live report = report_on(readings.scene.winter, @period, @hours)
pub live standings = @report?.standings else []
pub live days = @report?.days else []
pub live paid = paid_neighborhoods(@standings, @budget)

pub fn set_budget(count: Budget) { @budget = count }

pub fn set_hours(wanted: Hours) { @hours = wanted }
