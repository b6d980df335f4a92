// The controls that choose which hours of the day are ranked.
import ../hours { Hours, hours_between }
import ../state/findings

table Preset | label: Str | start: Int | end: Int {
  all_day    | "All day"  | 0          | 24
  mornings   | "Mornings" | 6          | 10
  midday     | "Midday"   | 11         | 15
  evenings   | "Evenings" | 18         | 24
  nights     | "Nights"   | 22         | 6
}

pub view HourPicker() {
  live chosen = findings.hours

  <div class="hour-picker" role="group" aria-label="Hours to rank">
    <span class="title">"Hours to rank"</span>
    <div class="segmented">
      for preset in Preset.all {
        hours = Hours { start: preset.start, end: preset.end }
        <button class="small" aria-pressed={hours == @chosen} on.click={findings.set_hours(hours)}>
          {preset.label}
          if preset != :all_day { <small>" {hours.text()}"</small> }
        </button>
      }
    </div>
    <div class="ends">
      <select
        aria-label="Start of the hours"
        value={@chosen.start}
        on.change={findings.set_hours(hours_between(value, @chosen.end))}
      >
        <Options first={0} taken={@chosen.end}/>
      </select>
      "to"
      <select
        aria-label="End of the hours"
        value={@chosen.end}
        on.change={findings.set_hours(hours_between(@chosen.start, value))}
      >
        <Options first={1} taken={@chosen.start}/>
      </select>
    </div>
  </div>
}

// The two ends have to differ, so the hour that the other has taken can't be chosen.
view Options(first: Int, taken: Int) {
  for clock in first..first + 24 {
    <option value="{clock}" disabled={clock == taken}>"{clock.zero_pad(2)}:00"</option>
  }
}
