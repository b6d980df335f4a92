// The dialog that explains the method.
import widgets/dialog
import widgets/shortcuts
import ../commands { commands }

pub view About(on.close) {
  <dialog.Dialog class="about" aria-label="How it works" on.close={on.close()}>
    <header>
      <h2>"How it works"</h2>
      <button class="small" on.click={on.close()}>"Close"</button>
    </header>
    <p>
      "Gers are felt homes heated by stoves, and there's money to insulate them in only a few "
      "neighborhoods. The dirtiest air isn't always where the smoke is made, so every minute's "
      "reading from every sensor is peeled into layers. They always add up to the reading."
    </p>
    <Layers/>
    <h3>"The ranking"</h3>
    <p>
      <b>"Adds"</b>
      " is how far a neighborhood's level stood above the haze, on average, in the minutes that could be split. "
      <b>"Split"</b>
      " is the share of the counted minutes that could, and it takes half to be ranked. "
      <b>"Plain rank"</b>
      " is the order that a simple average of the readings would give."
    </p>
    <p>
      "A lone spike agrees with no neighbor, so it can never raise its neighborhood's rank, and "
      "nor can any reading that's drawn with a plume. It can lower the figure, since that sensor "
      "no longer backs the others, and that can cost a neighborhood its money."
    </p>
    <p>
      "But as a real plume rises and fades, it passes through readings that do agree with the "
      "neighbors. Those are drawn as buildup, and they can tip a close ranking."
    </p>
    <p>
      "If plumes leave a neighborhood's sensors agreeing on nothing, that minute still counts as "
      "split, and it adds 0. So there's a caution when that happens to a ranked neighborhood in more "
      "than a tenth of the counted minutes, with your stove's smoke if it's lit: its figure may be "
      "too low. Minutes that weren't split for it, or when its sensors really agree on 0, aren't "
      "among those. The caution changes nobody's money."
    </p>
    <HoursAndDays/>
    <h3>"The lanes"</h3>
    <p>
      "Each step is an average. An empty stretch is a sensor that wasn't reporting, and not clean "
      "air. Whatever is taller than its lane is cut off, so click the lane to see it whole. Drag to "
      "select, and hold Shift to pan. The places and the readings are all invented."
    </p>
    <Bridges/>
    <h3>"Keys"</h3>
    <shortcuts.Sheet commands={commands}/>
  </dialog.Dialog>
}

view HoursAndDays() {
  <h3>"The hours"</h3>
  <p>
    "Homes are heated at some hours more than others, so the hours change the answer. They may pass "
    "midnight. A minute counts if it's in the ranked period and in the hours, with the end left out. "
    "The table, the advice, the remarks, the picture and an opened lane's averages use those minutes "
    "alone. The lanes dim the other hours once a step is an hour or less. Your stove burns through "
    "its whole period, and its report compares ranks in the chosen hours."
  </p>
  <p>
    <b>"A typical day"</b>
    " has the figure that the table would give for each hour alone, whatever hours are chosen. It's "
    "unknown where that would be unranked, and blank where the period doesn't touch the hour."
  </p>
  <p>
    <b>"Day by day"</b>
    " ranks each run of the hours alone, with the same money, if two or more lie wholly in the "
    "period. Each is named for the date on which it starts. Press one to select it, or reach it "
    "with Tab and the arrow keys. There's a caution if a neighborhood that's paid is ranked on seven "
    "days or more, and would be paid on fewer than half of them. That changes nobody's money."
  </p>
}

view Bridges() {
  <p>
    <b>"Estimates are striped and underlined. "</b>
    "A gap of 120 silent minutes or fewer is bridged with a straight line, from the sensor's last "
    "reading before it to its first after it, with your stove's smoke if they have any. A longer "
    "gap stays empty, and so does one with no reading at one end. A step that has a real reading is "
    "drawn from its real readings alone."
  </p>
  <p>
    "The underline is white, or black on paper. It shows even where an estimate is too narrow or too "
    "low for stripes, and under a very narrow one it's a dot."
  </p>
  <p>
    "An estimate is peeled like a reading, against what the other sensors really read in that "
    "minute. It never counts as a sensor that's reporting, and has no part in the ranking or in an "
    "opened lane's averages."
  </p>
}

view Layers() {
  <p class="layer buildup">
    <b>"Neighborhood buildup. "</b>
    "A neighborhood's level is the highest reading that most of its sensors agree on, to within "
    "10 µg/m³ plus 15%. Buildup is the part of that above the haze."
  </p>
  <p class="layer haze">
    <b>"Citywide haze. "</b>
    "This is the level that every neighborhood reaches. The very lowest is let off, so that no one "
    "neighborhood can decide it. In the rare minute when plumes leave two of them agreeing on "
    "nothing, the haze drops to 0, and its smoke is taken for buildup."
  </p>
  <p class="layer plume">
    <b>"Stove plumes. "</b>
    "When a sensor reads too high to agree with its neighbors, the rest is a plume."
  </p>
  <p class="layer unsplit">
    <b>"Not split. "</b>
    "It takes 3 of a neighborhood's 5 sensors, and 4 of the 6 neighborhoods. With fewer, the "
    "reading is left whole."
  </p>
}
