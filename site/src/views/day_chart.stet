// Day by day: a row for each neighborhood, and a column for each day, which selects it.
import widgets/list_keys
import ../advice { listed }
import ../calendar { date_text, day }
import ../days { Day, Outcome, score_of }
import ../district { Neighborhood }
import ../state/findings
import ../state/selection

const most_dates = 13
const days_on_a_phone = 12

pub view DayChart(days: List<Day>) {
  // The position of the day that has the mouse or the focus.
  var noticed: Size? = none

  <section class="panel day-chart" aria-label="Day by day">
    <hgroup>
      <h2>"Day by day"</h2>
      <p>
        "Who would be paid if each of these {days.size} days, {findings.hours.text()}, were ranked alone, "
        "and on how many of its ranked days."
      </p>
    </hgroup>
    <div class="rows">
      <ul class="scores">
        for area in Neighborhood.all {
          score = score_of(area, days, findings.budget)
          <li>"{area.label} " <b>"{score.paid} of {score.ranked}"</b></li>
        }
      </ul>
      <Days days={days} noticed={edit @noticed}/>
    </div>
    <p class="key">
      for outcome in Outcome.all {
        <span><span class="mark {outcome.name}"></span>{outcome.label}</span>
      }
    </p>
    <p id="noticed-day">
      if @noticed is some(at) and days.get(at) is some(one) {
        "{describe(one, findings.budget)}"
      } else {
        "Press a day to select it."
        if days.size > days_on_a_phone {
          <span class="narrow-only">" Swipe sideways for more."</span>
        }
      }
    </p>
  </section>
}

// Tab stops at one of the days, and the arrow keys go to the others.
view Days(days: List<Day>, edit noticed: Size?) {
  var focused: Size = 0
  live spacing = max(2, days.size.ceil_div(most_dates))

  fn move_from(at: Size, event: KeyEvent) {
    move = list_keys.move_for(event.key, :row) else return
    next = list_keys.item_after(move, at, days.size, :stop, _ => true) else return
    event.prevent_default()
    Window.focus("day-{days[next].period.start / day}")
  }

  <div class="days" role="toolbar" aria-label="Days" on.pointerleave={@noticed = none}>
    for at, one in days key one.period.start {
      <button
        class="plain"
        id="day-{one.period.start / day}"
        aria-label={describe(one, findings.budget)}
        tabindex={if at == min(@focused, days.size - 1) { 0 } else { -1 }}
        on.focus={(@focused, @noticed) = (at, some(at))}
        on.blur={@noticed = none}
        on.pointerenter={@noticed = at}
        on.keydown={move_from(at, event)}
        on.click={select(one)}
      >
        for area in Neighborhood.all {
          <span class="mark {one.outcome(area, findings.budget).name}"></span>
        }
        if days.size <= 7 or (at % @spacing == 0 and at + @spacing <= days.size + 1) {
          <small>{date_text(one.period.start)}</small>
        }
      </button>
    }
  </div>
}

// One day has no chart, so the focus goes to its ranking.
fn select(chosen: Day) {
  selection.set(chosen.period)
  Window.focus("ranked-period")
}

// Such as "12 Jan. Paid: Denj. Not paid: Salkhit, Zakh and Guur. Unranked: Khonkhor and Bulag."
fn describe(one: Day, budget: Size) -> Text {
  var words = "{date_text(one.period.start)}."
  outcomes = Neighborhood.all.map(area => one.outcome(area, budget))
  for outcome in Outcome.all {
    areas = Neighborhood.all.filter(area => outcomes[Int(area)] == outcome)
    if not areas.is_empty() { words.add(" {outcome.label}: {listed(areas)}.") }
  }

  words
}
