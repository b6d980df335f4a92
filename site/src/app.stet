import site
import ./state/readings
import ./views/experiment { StoveReport }
import ./views/lanes { Lanes }
import ./views/legend { Legend }
import ./views/overview { Overview }
import ./views/toolbar { Toolbar }
import ./views/tour { Tour }
import ./views/verdict { Verdict }

const config = site.Config { base: "./" }

view Page() {
  <div class="page dark">
    <header>
      <hgroup>
        <h1>"Whose Smoke Is It"</h1>
        <p>
          "An invented winter in a ger district of Ulaanbaatar, as thirty smoke sensors saw it."
        </p>
      </hgroup>
      <Legend/>
    </header>
    <main>
      <section aria-label="Readings">
        <Tour/>
        <Toolbar/>
        <Overview/>
        <Lanes/>
      </section>
      <aside>
        <Verdict/>
        if readings.stove is some(stove) { <StoveReport stove={stove}/> }
      </aside>
    </main>
  </div>
}
