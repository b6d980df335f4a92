// Two handles above the lanes for the ends of the ranked period, which the keyboard can move too.
import widgets/range_slider { Range }
import ../calendar { period_near }
import ../chart { Columns }
import ../state/findings
import ../state/selection
import ../state/timeline

pub view Handles() {
  var range = Range { low: 0, high: 0 }
  live columns = Columns(timeline.in_view)
  live end = @columns.start + @columns.count * @columns.width

  task follow_the_period {
    restart on findings.period, @columns

    @range = Range {
      low: findings.period.start.clamp(@columns.start, @end),
      high: findings.period.end.clamp(@columns.start, @end),
    }
  }

  // Handles that are pushed together still hold one column between them.
  fn select() {
    start = min(@range.low, @end - @columns.width)
    selection.set(period_near(start, max(@range.high - start, @columns.width)))
  }

  <div class="handles" on.input={select()}>
    <range_slider.Slider
      aria-label="Period to rank"
      low_label="Start of the period"
      high_label="End of the period"
      min={@columns.start}
      max={@end}
      step={@columns.width}
      value={edit @range}
    />
  </div>
}
