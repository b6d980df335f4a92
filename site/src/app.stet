import icons { Icon }
import site
import widgets/shortcuts
import ./commands { commands, run }
import ./state/address
import ./state/findings
import ./state/readings
import ./views/about { About }
import ./views/day_chart { DayChart }
import ./views/experiment { StoveReport }
import ./views/hour_chart { HourChart }
import ./views/hour_picker { HourPicker }
import ./views/lanes { Lanes }
import ./views/legend { Legend }
import ./views/overview { Overview }
import ./views/toolbar { Toolbar }
import ./views/tour { Tour }
import ./views/verdict { Verdict }

const config = site.Config { base: "./" }

view Page() {
  var listener = shortcuts.Listener()
  var is_explaining = false

  task start { address.open_link() }

  <div
    class="page dark"
    on.keydown={if @listener.press(event, commands) is some(chosen) { run(chosen) }}
  >
    <header>
      <hgroup>
        <h1>"Whose Smoke Is It"</h1>
        <p>
          "An invented winter in a ger district of Ulaanbaatar, as thirty smoke sensors saw it."
        </p>
      </hgroup>
      <Legend/>
    </header>
    <main>
      <HourPicker/>
      <section aria-label="Readings">
        <Tour key={readings.seed}/>
        <Toolbar/>
        <Overview/>
        <Lanes/>
      </section>
      <aside>
        <Verdict/>
        if readings.scene.stove is some(stove) { <StoveReport stove={stove}/> }
        <footer>
          <button class="ghost small" on.click={@is_explaining = true}>
            <Icon name={icons.info}/>
            "How it works"
          </button>
          <button
            class="ghost small"
            aria-label="Invent another winter"
            on.click={readings.invent_another()}
          >
            <Icon name={icons.dices}/>
            "Invent another winter" <span class="muted">"No. {readings.seed}"</span>
          </button>
        </footer>
      </aside>
      <div class="charts">
        <HourChart/>
        if findings.days.size >= 2 { <DayChart days={findings.days}/> }
      </div>
    </main>
    if @is_explaining { <About on.close={@is_explaining = false}/> }
  </div>
}
