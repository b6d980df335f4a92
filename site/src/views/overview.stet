// The whole winter in one strip, with a window on the part that's in view.
import ../axis { percent_across }
import ../calendar { day, period_near, whole_winter, winter_days }
import ../column { district_column }
import ../layer { Layer }
import ../scale { lane_ceiling }
import ../state/readings
import ../state/timeline
import ../viewport { Viewport, carried_to, minute_at }
import ./plot { Plot }
import ./surface { is_plain_press }

pub view Overview() {
  var is_held = false
  live columns = List.filled_by(winter_days, date => {
    district_column(readings.scene.winter, period_near(date * day, day))
  })

  live ceiling = lane_ceiling([@columns], Layer.all)
  live left = percent_across(whole_winter, timeline.drawn.start)
  live right = percent_across(whole_winter, timeline.drawn.end)

  <div class="overview">
    <p>"The district" <small>"all winter"</small></p>
    <div
      class="strip"
      on.pointerdown={
        @is_held = is_plain_press(event)
        if @is_held { carry_view(event) }
      }
      on.pointermove={if @is_held { carry_view(event) }}
      on.pointerup={@is_held = false}
      on.pointercancel={@is_held = false}
    >
      <Plot columns={@columns} layers={Layer.all} shown={whole_winter} ceiling={@ceiling}/>
      <div class="window" style.left="{@left}%" style.width="{@right - @left}%"></div>
    </div>
  </div>
}

fn carry_view(event: PointerEvent) {
  minute = minute_at(whole_winter, event.x / event.width)
  timeline.jump_to(Viewport(carried_to(timeline.in_view, minute)))
}
