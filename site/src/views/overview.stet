// The whole winter in one strip, with a window on the part that's in view.
import ../axis { percent_across }
import ../calendar { day, period_near, whole_winter, winter_days }
import ../district { all_sensors }
import ../layer { Layer }
import ../scale { lane_ceiling }
import ../state/readings
import ../state/timeline
import ../totals { Parts }
import ../viewport { Viewport, carried_to, minute_at }
import ./plot { Plot }
import ./surface { is_plain_press }

pub view Overview() {
  var is_held = false
  live means = List.filled_by(winter_days, date => {
    readings.scene.winter.pooled(all_sensors, period_near(date * day, day)).mean_parts()
      else Parts {}
  })

  live left = percent_across(whole_winter, timeline.drawn.start)
  live right = percent_across(whole_winter, timeline.drawn.end)

  <div class="overview">
    <p>"The district" <small>"all winter"</small></p>
    <div
      class="strip"
      on.pointerdown={
        @is_held = is_plain_press(event)
        if @is_held { carry_view(event) }
      }
      on.pointermove={if @is_held { carry_view(event) }}
      on.pointerup={@is_held = false}
      on.pointercancel={@is_held = false}
    >
      <Plot
        means={@means}
        layers={Layer.all}
        shown={whole_winter}
        ceiling={lane_ceiling([@means], Layer.all)}
      />
      <div class="window" style.left="{@left}%" style.width="{@right - @left}%"></div>
    </div>
  </div>
}

fn carry_view(event: PointerEvent) {
  minute = minute_at(whole_winter, event.x / event.width)
  timeline.jump_to(Viewport(carried_to(timeline.in_view, minute)))
}
