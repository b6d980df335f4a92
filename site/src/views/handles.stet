// Two handles above the lanes for the ends of the ranked period, which the keyboard can move too.
import widgets/range_slider { Range }
import ../grid { Grid }
import ../handle_moves { move_end, move_start }
import ../state/findings
import ../state/selection
import ../state/timeline

pub view Handles() {
  var range = Range { low: 0, high: 0 }
  live grid = Grid(timeline.in_view)
  live end = @grid.start + @grid.count * @grid.width

  // The handles can only stand between the columns in view, and the period's ends may be elsewhere.
  live resting = Range {
    low: @grid.around(findings.period.start).start.clamp(@grid.start, @end),
    high: @grid.around(findings.period.end - 1).end.clamp(@grid.start, @end),
  }

  task follow_the_period {
    restart on @resting

    @range = @resting
  }

  // So an end only changes if its own handle has moved.
  fn select() {
    var period = findings.period
    if @range.low != @resting.low { period = move_start(@grid, period, @range.low) }
    if @range.high != @resting.high { period = move_end(@grid, period, @range.high) }
    selection.set(period)
    @range = @resting
  }

  <div class="handles" on.input={select()}>
    <range_slider.Slider
      aria-label="Period to rank"
      low_label="Start of the period"
      high_label="End of the period"
      min={@grid.start}
      max={@end}
      step={@grid.width}
      value={edit @range}
    />
  </div>
}
