// Two handles above the lanes for the ends of the ranked period, which the keyboard can move too.
import widgets/range_slider { Range }
import ../chart { Columns }
import ../state/findings
import ../state/selection
import ../state/timeline

pub view Handles() {
  var range = Range { low: 0, high: 0 }
  live columns = Columns(timeline.in_view)
  live end = @columns.start + @columns.count * @columns.width

  // The handles can only stand between the columns in view, and the period's ends may be elsewhere.
  live resting = Range {
    low: @columns.around(findings.period.start).start.clamp(@columns.start, @end),
    high: @columns.around(findings.period.end - 1).end.clamp(@columns.start, @end),
  }

  task follow_the_period {
    restart on @resting

    @range = @resting
  }

  // So an end only changes if its own handle has moved.
  fn select() {
    var period = findings.period
    if @range.low != @resting.low { period = @columns.move_start(period, @range.low) }
    if @range.high != @resting.high { period = @columns.move_end(period, @range.high) }
    selection.set(period)
    @range = @resting
  }

  <div class="handles" on.input={select()}>
    <range_slider.Slider
      aria-label="Period to rank"
      low_label="Start of the period"
      high_label="End of the period"
      min={@columns.start}
      max={@end}
      step={@columns.width}
      value={edit @range}
    />
  </div>
}
