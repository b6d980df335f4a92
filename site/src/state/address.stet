// Keeps the page's address in step with what it shows.
import router
import ../link { Link, read_link, write_link }
import ../viewport { Viewport }
import ./findings
import ./readings
import ./selection
import ./timeline

live shown = Link {
  seed: readings.seed,
  view: timeline.in_view,
  selected: selection.period,
  budget: findings.budget,
  hours: findings.hours,
}

fn in_address() -> Link { read_link(name => router.query(name)) }

pub fn open_link() {
  link = in_address()
  readings.set_seed(link.seed)
  timeline.jump_to(Viewport(link.view))
  selection.set(link.selected)
  findings.set_budget(link.budget)
  findings.set_hours(link.hours)
}

task follow_the_page {
  restart on @shown

  // A browser limits how often the address may change, so this waits for a gesture to end.
  await sleep(400ms)
  if @shown != in_address() { router.replace(write_link(@shown)) }
}
