// What the page's address holds, so that a reload or a shared link shows the same finding.
import ./calendar { Period, whole_winter, winter_length }

pub const most_seeds = 9999
pub const largest_budget = 3

pub type Seed = Int where 1 <= it <= most_seeds
pub type Budget = Int where 1 <= it <= largest_budget

pub data Link {
  seed: Seed = 1,
  view: Period = whole_winter,
  selected: Period? = none,
  budget: Budget = 2,
}

// A link may have been mistyped or cut short, so a part that makes no sense keeps its default.
pub fn read_link(query: fn(Str) -> Text?) -> Link {
  usual = Link {}
  Link {
    seed: Seed.of(query("winter")?.to_int() else 0) else usual.seed,
    view: read_period(query("view") else "") else usual.view,
    selected: read_period(query("rank") else ""),
    budget: Budget.of(query("budget")?.to_int() else 0) else usual.budget,
  }
}

fn read_period(text: Str) -> Period? {
  (first, some(second)) = text.cut('-') else return none
  (start, end) = (try first.to_int(), try second.to_int())
  if 0 <= start < end <= winter_length { Period { start, end } } else { none }
}

pub fn period_code(period: Period?) -> Text {
  period.map(known => "{known.start}-{known.end}") else ""
}
