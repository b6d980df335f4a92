// Keeps the page's address in step with what it shows.
import router
import ../hours { all_day }
import ../link { Link, hours_code, period_code, read_link }
import ../viewport { Viewport }
import ./findings
import ./readings
import ./selection
import ./timeline

live shown = Link {
  seed: readings.seed,
  view: timeline.in_view,
  selected: selection.period,
  budget: findings.budget,
  hours: findings.hours,
}

fn in_address() -> Link { read_link(name => router.query(name)) }

pub fn open_link() {
  link = in_address()
  readings.set_seed(link.seed)
  timeline.jump_to(Viewport(link.view))
  selection.set(link.selected)
  findings.set_budget(link.budget)
  findings.set_hours(link.hours)
}

task write_link {
  restart on @shown

  // A browser limits how often the address may change, so this waits for a gesture to end.
  await sleep(400ms)
  if @shown == in_address() { return }
  (view, rank) = (period_code(@shown.view), period_code(@shown.selected))
  if @shown.hours == all_day {
    router.replace("?winter={@shown.seed}&view={view}&rank={rank}&budget={@shown.budget}")
  } else {
    hours = hours_code(@shown.hours)
    router.replace(
      "?winter={@shown.seed}&view={view}&rank={rank}&budget={@shown.budget}&hours={hours}"
    )
  }
}
