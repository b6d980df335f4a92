// What the page's address holds, so that a reload or a shared link shows the same finding.
import ./calendar { Period, whole_winter, winter_length }
import ./hours { Hours, all_day, hours_between }

pub const most_seeds = 9999
pub const largest_budget = 3

pub type Seed = Int where 1 <= it <= most_seeds
pub type Budget = Int where 1 <= it <= largest_budget

pub data Link {
  seed: Seed = 1,
  view: Period = whole_winter,
  selected: Period? = none,
  budget: Budget = 2,
  hours: Hours = all_day,
}

// A link may have been mistyped or cut short, so a part that makes no sense keeps its default.
pub fn read_link(query: fn(Str) -> Text?) -> Link {
  usual = Link {}
  Link {
    seed: Seed.of(query("winter")?.to_int() else 0) else usual.seed,
    view: read_period(query("view") else "") else usual.view,
    selected: read_period(query("rank") else ""),
    budget: Budget.of(query("budget")?.to_int() else 0) else usual.budget,
    hours: read_hours(query("hours") else "") else usual.hours,
  }
}

// The hours are left out if they're all day.
pub fn write_link(link: Link) -> Href {
  (view, rank) = (period_code(link.view), period_code(link.selected))
  start: Href = "?winter={link.seed}&view={view}&rank={rank}&budget={link.budget}"
  if link.hours == all_day { start } else { "{start}&hours={hours_code(link.hours)}" }
}

fn read_ends(text: Str) -> (Int, Int)? {
  (first, some(second)) = text.cut('-') else return none
  (try first.to_int(), try second.to_int())
}

fn read_hours(text: Str) -> Hours? {
  (start, end) = try read_ends(text)
  hours_between(start, end)
}

fn read_period(text: Str) -> Period? {
  (start, end) = try read_ends(text)
  if 0 <= start < end <= winter_length { Period { start, end } } else { none }
}

pub fn period_code(period: Period?) -> Text {
  period.map(known => "{known.start}-{known.end}") else ""
}

fn hours_code(hours: Hours) -> Text { "{hours.start}-{hours.end}" }
