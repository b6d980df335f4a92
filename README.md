# Whose Smoke Is It

Planners in Ulaanbaatar have money to insulate the homes in only a few neighborhoods of gers, and the
dirtiest air isn't always where the smoke is made. This web page advises them where the money should
go. It splits each reading from thirty smoke sensors into citywide haze, neighborhood buildup and
plumes from a nearby stove. It then ranks the six neighborhoods by the smoke that they add themselves,
over any period. The places are made up, and the page invents its own winter of readings.

## Running it

The page runs in a browser, and needs no server of its own. With Stet installed, run this in the
project's folder, and open http://127.0.0.1:8080. Stet's pages are experimental, and this one has
only been tried in Chromium.

    stet run --watch

## Getting advice for a period

The page opens on the whole winter, with a lane of readings for each sensor and the advice beside
them. Say that you want advice for the week of 4 to 10 December, with money for two neighborhoods.

1. Drag across the lanes from 4 December to 10 December, or open
   http://127.0.0.1:8080/?rank=4320-14400. An address counts minutes from the start of 1 December.
2. Leave "Money for" at 2, and "Hours to rank" at All day.
3. Read the advice, which is **"Insulate Khonkhor and Guur."** This table is under it.

   | Rank | Area | Adds, µg/m³ | Split | Plain rank |
   |-|-|-|-|-|
   | 1 | Khonkhor | 54.9 | 100% | 2 |
   | 2 | Guur | 42.8 | 100% | 3 |
   | 3 | Denj | 37.8 | 100% | 4 |
   | 4 | Zakh | 34.0 | 100% | 1 |
   | 5 | Bulag | 0.3 | 100% | 5 |
   | 6 | Salkhit | 0.0 | 100% | 6 |

   Adds is the smoke that a neighborhood adds to the haze, on average. Split is the share of the
   minutes in which enough sensors were reporting to tell. Plain rank is the place that a plain
   average of the readings would give.
4. Read the remarks under the table before you act. Here one cautions that "Ranked day by day, Guur
   would be paid on only 3 of 7 days." The other says that a plain average would have paid Zakh.
5. Press Mornings to rank just the hours from 6 to 10. The advice becomes "Insulate Denj and Khonkhor."

The address follows what you choose, so you can copy it to share a finding.

## What is proved, and what is only tested

**The numbers behind the advice are proved,** for any readings from 0 to 9999 and not only for the
invented ones. Above all, the layers add up to the reading, a reading isn't split where too few
sensors were reporting, the money goes to the smokiest, and a spike seen by one sensor alone never
raises its neighborhood's rank. The edges of a real plume aren't alone, and
[those can raise it](#where-the-proofs-about-spikes-stop). In [the rules](#the-rules), each proved
passage ends by naming the code that has its claims.

The proofs are about calls that return. They don't say that the page never stops at a guard that's
checked as it runs, such as that a sum fits its type, or that a period and its columns lie inside the
winter.

**The other rules are only tested.** That includes these things.

- All that the page draws, says, prints and does is only tested, and so is which sensor, period,
  hours and budget a view asks about. Page tests read back the lanes, the table, the card, the picture
  and both charts, and compare them with sums of their own. They try the card in four sizes of window.
- So is the last step to each figure, such as dividing a proved total to get Adds or Split.
- So is that a caution's remark appears just when it's raised, with the right names and numbers.
  Generated periods check that against models. The cautions about a tie and about who can't be ranked
  have no proofs of their own, and nor does who a plain average would have paid.
- Two scripts judge the pixels. test/estimates.py checks that an estimate looks neither measured nor
  empty, and test/paper.py measures a printout's text and marks on A4, upright and sideways. Where the
  sheets break, and that a phone's names stand in front of the shades, were only checked in pictures.
- A test checks that the ranking finds the smoke that was really invented. Over the whole of each of
  three winters, it has the true order, and each figure is less than 20 µg/m³ too low. A shorter
  period can be further off.

## The rules

The links go after the page's address. The counts were measured once, with money for two.

### Splitting a reading

1. A neighborhood's **level** is the highest reading that most of its reporting sensors back. A
   sensor backs a level if it reads that much, or up to 10 µg/m³ plus 15% more. If they agree on
   nothing, the level is 0 (proved: `shared_level`).
2. The **haze** is the second lowest of the neighborhoods' levels (proved: `city_haze`).
3. A reading is split exactly when 3 of its neighborhood's 5 sensors were reporting, and that many
   in 4 of the 6 neighborhoods. With fewer, it's left whole (proved: `Minute.peel`).
4. A reading is haze up to the haze's height. Above it, it's **buildup**, unless it's too high to back
   the level, or the haze if that's higher. Then the part above that is a **plume**. If the sensors
   agree on nothing, their lowest reading stands in for the level here. The three layers add up to the
   whole-number reading (proved: `Minute.peel`).

### The period and the hours

- **Drag across the lanes,** or move the two handles, to rank that period, however short it is.
  Otherwise the page ranks what's in view. A handle moves only its own end, so you can zoom in on each
  end to set it to the minute.
- **Choose the hours** by a start and an end in whole hours, which may pass midnight, or press All day,
  Mornings, Midday, Evenings or Nights. The address keeps them as `hours=22-6`, and leaves out all day.
  The start is 0 to 23, the end is 1 to 24, and they differ. Anything else in an address means all
  day, and the two lists don't offer the other end's hour. They stay through zooming, selecting and
  another winter. "Worth a look" goes back to all day.
- **A minute counts** if it's in the ranked period and in the hours, with the end left out, so with
  all day chosen the whole period counts. A reading in any other minute changes no number in the
  table, the advice, the remarks, the picture or the days (proved: `report_on`,
  `all_day_counts_every_minute`, `other_minutes_change_nothing`).
- **If no minute counts,** nobody is ranked, everything is unknown, and the one remark says why
  (`?view=61560-61920&hours=6-10`).

### The ranking and the money

- **A neighborhood adds its level less the haze,** or nothing if it's below the haze. Whatever it's
  charged in a minute, most of its reporting sensors have at least that much buildup, and no plume
  (proved: `Minute.buildup`, `charged_smoke_is_drawn_as_buildup`).
- **It's ranked by its average** over the minutes that were split for it, if those are at least half
  of the counted minutes. Its place is one more than the number of ranked ones with a higher average,
  so a tie shares its place (proved: `rank`, `place_among`, `smokier_comes_first`).
- **It's paid** exactly when it's ranked, adds some smoke, and there's money for it and for every
  ranked one that adds as much or more. The smokiest comes first (proved: `paid_standings`,
  `money_goes_to_the_smokiest`).
- **A lone spike never raises its neighborhood's rank,** wins it money or adds to its paid days. A
  spike is alone if it's more than 10 µg/m³ plus 15% from every neighbor's reading. That holds for any
  period and hours, and any number of spikes in that neighborhood, one to a minute (proved:
  `lone_spikes_never_raise_rank`, `lone_spikes_gain_nothing`).
- **A minute's reading that has a plume never raises its neighborhood's figure or rank,** or wins it
  money, compared with anything else that the sensor might have read. That holds even if it isn't
  alone, and for several in one minute (proved: `plumes_never_raise_rank`).

### The cautions

There's one remark for each kind of caution, in this order, and none changes a figure or who is paid.

- **A tie** isn't covered by the money.
- **It's a close call** exactly when the last one paid leads the next ranked one by under 3 µg/m³, even
  if that one adds nothing. Otherwise all that are paid lead all the other ranked ones by 3 or more
  (proved: `close_call`, `no_close_call_is_hidden`). If several share the next place, the first in the
  table is named (`?rank=117375-117390&budget=3`).
- **A neighborhood can't be ranked.**
- **A ranked neighborhood had less than nine tenths of the counted minutes split** (proved of who is
  named: `thin_ranks_follow_the_readings`). Each is named with its Split figure, since its smokiest
  hours may be missing. At `?winter=4&view=11520-12960`, Khonkhor really adds 54 but shows 19.8, so
  Guur is paid, which really adds 30.
- **A ranked neighborhood's sensors agreed on nothing** in over a tenth of the counted minutes, so its
  figure may be too low. Only a minute that was split for it adds to its count, and not one in which
  its sensors really agree on 0. So a ranked one is always named if, that often, it's charged nothing
  while all its reporting sensors read above the haze (proved of who is named, and each count:
  `disputes_follow_the_readings`, `is_disputed`). The one with the most comes first, and the counts
  include your stove. At `?winter=41&view=64800-66240`, Zakh really adds the most, 72, but has 223
  such minutes and is fourth on 45.5.
- **The haze fell to 0** because two or more neighborhoods' sensors agreed on nothing. The whole
  city's smoke is then charged to the others, so the figures may be too high. That happens in about
  60 minutes of a winter. At `?rank=72481-72482`, every sensor reads 193 or more, and clean Bulag
  adds 218. A haze of 0 always adds to the count if no neighborhood's sensors really agree on 0
  (proved: `Minute.has_fallen_haze`). It doesn't if two others really have a level of 0, which is only
  tested.
- **The haze was found without a neighborhood** that had too few sensors, so the figures may be too
  low. The minutes are counted for each neighborhood separately. At `?view=69480-69720`, with Bulag
  dark, Khonkhor shows 4.4 and really adds 80.
- **A neighborhood that's paid wouldn't be on most days.** That's one that's ranked on seven days or
  more, and would be paid on fewer than half of those (proved of the days that were found:
  `seldom_paid`). Each is named with both counts.

Each caution about the haze is raised exactly when someone is ranked, and its minutes are over a tenth
of the counted ones (proved: `haze_cautions_follow_the_readings`).

### The picture and the charts

- **The picture** marks what it doesn't know in the "Not split" color, and its text for screen readers
  says the same. That's just the unranked neighborhoods, and the haze if no minute has one (proved of
  which are unknown: `marks_follow_the_readings`), as at `?view=61620-61740`. It also marks the plumes
  of any other sensor that had no reading split. Until the period has been invented, the haze and all
  six are unknown.
- **A typical day** has the ranking's figure for each of the 24 hours alone. That's blank just where
  the period doesn't touch the hour, and otherwise unknown just where it would be unranked (proved:
  `typical_day`). The chosen hours are marked.
- **Day by day** takes the runs of the hours that lie wholly in the period, and ranks and pays each on
  its own minutes, with the same budget. "57 of 88" means paid on 57 of its 88 ranked days (proved:
  `Hours.whole_runs`, `rank_days`, `Day.outcome`, `score_of`). That no day is missed or found twice is
  only tested. Each is named for the date on which it starts, and pressing it selects it. With fewer
  than two days, the chart is left out.

### The lanes and the card

- **Zoom** from the winter to one evening with the buttons, a pinch, or Ctrl and the wheel. The strip
  above the lanes carries the view along the winter. Press a layer in the legend to peel it off.
- **The lanes draw every minute.** They dim what's outside the selected period, and the other hours
  where a column is an hour or less, but never the neighborhoods' names and ranks.
- **A column that has real readings is the average of those alone,** layer by layer. That stays true
  while the winter is invented, and as stoves are lit and put out (proved: `Winter.totals`,
  `Winter.pooled`, `lane_columns`).
- **The whole-number averages add up too,** with "Not split" as a fourth part. Rounding moves each by
  less than 1 µg/m³, so an empty layer stays empty (proved: `Totals.mean_parts`). A reading that wasn't
  split counts as 0 in the three layers, so they look low where many weren't.
- **Point at a lane** for a card that adds up a column. It stays beside the pointer, and wholly inside
  any window that's large enough for it.
- **The card only says that a sensor wasn't reporting if it read nothing in the whole column.** It says
  that the reading hasn't come yet exactly when some of the column has yet to be invented. If nothing
  in a column of several minutes was split, its three layers are unknown (proved: `column_for`).
- **Click a lane** to see its layers apart. It adds up the counted minutes alone, and counts their
  readings that weren't split for want of sensors in its neighborhood, and for want of neighborhoods.
  Where both were short, it counts the first (proved: `Winter.counted_totals`, `reasons_are_counted`).
  Its three layers are unknown if none of its counted readings was split.
- **A printout** is dark on white, and the same with backgrounds or without. Nothing on it scrolls,
  and the picture stays a night scene.

### Short gaps

- **A gap of 120 silent minutes or fewer is bridged** with a straight line, from the sensor's last
  reading before it to its first after it (`?view=60480-60840`, Khonkhor 2). A longer gap stays empty,
  and so does one with no reading at one end (proved: `bridge_over`).
- **Each minute's estimate** is the whole number nearest to the line, and a half goes up. It lies
  between the two readings that the line joins (proved: `Bridge.estimate`).
- **A column is estimated** exactly when it lies in a bridged gap, so no estimate takes the place of a
  real reading. It's the average of its estimates, and lies between those two readings too (proved:
  `estimated_totals`, `lane_columns`).
- **An estimate is peeled like a reading,** against the level and the haze of that minute's real
  readings, and its layers add up to it. It never counts as a sensor that's reporting, even toward its
  own split, so it takes 3 others in its neighborhood (proved: `Bridge.peel`, `Minute.peel_smoke`).
  That leaves the blackout's estimates whole (`?view=61560-61920`).
- **It's drawn striped,** in its layers' colors, and its card says that it's estimated. It's also
  underlined in white, or in black on paper. That marks a column that's too narrow or too low for
  stripes, whatever is peeled off, and it's never dimmed. Under a very narrow one it's a dot
  (`?view=70560-80640`, Salkhit 2 on 24 Jan).
- **No figure outside the card uses an estimate.** The ranking, the cautions, the charts, the strip
  and the scale that the lanes share come from real readings, and so do an opened lane's averages and
  reasons. An opened lane draws the estimates too, and its rows are tall enough for them.

### Your stove

- **Light a stove** beside an opened lane's sensor, or have "Try to fool it" do so for you. It burns
  through its whole period, and its report compares the places by a plain average and by the ranking,
  in the chosen hours. A bridge's ends include its smoke. It isn't kept in the address.
- **It only adds lone spikes,** so its report never has its neighborhood climb by its own smoke.
  Putting it out gives back the readings as they were invented (proved: `with_stove`,
  `Scene.stove_effect`, `Scene.put_out_stove`). That it adds any smoke, and in what puffs, is only
  tested.

## Known limits

- The handles give a screen reader a minute's number, and no date.
- In high contrast, the charts' marks may not show as they should.
- While a winter is being invented, an opened lane's averages cover only the days that have come.
- If a neighborhood's sensors agree on nothing, it's charged nothing for that minute, since leaving
  the minute out would let a spike raise its average. That can cost it its money, even where it's too
  rare for a caution. The lanes still draw the smoke that all its sensors saw as buildup. This is also
  why the haze lets off the lowest neighborhood, though it can't let off two.
- What even the second cleanest neighborhood adds is taken for haze, so the figures run low.
- A bridge knows only its two ends. It misses whatever came and went in the gap, and if an end is in
  a plume, it draws that plume out across the gap.

### Where the proofs about spikes stop

**A real plume can raise a rank.** It rises and trails off through readings that are close to the
neighbors'. Those aren't alone, they're drawn as buildup, and they count. Say that Zakh reads 190,
195, 200, 205 and 210, Khonkhor 201 and the rest 100. Moving the 190 to 240 takes Zakh from second
to first, though moving it to 250 doesn't. No method can ignore every rise at a single sensor, since
a shared rise is just five of those.

The stove that you can light never makes such a reading, so failing to fool the ranking with it says
nothing about this case. The invented plumes do make them. When that was measured once, over the 270
evenings of winters 1 to 3, a neighborhood's own plumes raised its rank twice, and its figure by
2.7 µg/m³ at most. In winter 1, they won it money in 18 of 8,640 quarter hours, in one of 2,160 hours
(`?rank=47460-47520`), and on no evening or day.

- A column that's wider than a minute is an average, so one that shows a plume may have such
  readings in it too.
- Plumes that happen to match at most of a neighborhood's sensors count too, and are drawn as
  buildup. Where only three sensors report, two plumes that match can win money for a whole evening
  (`?winter=73&view=99000-99360&budget=3`, Zakh).
- The proofs compare a spike with another reading, and not with silence. A sensor with a plume is
  still reporting, so it can be the third that lets a minute be split and counted.
- They're about a neighborhood's own spikes. A spike can *lower* its neighborhood's level, because
  that sensor no longer backs the others. That may let another neighborhood past it, or lower the
  haze and so raise the others' figures. In winter 1, plumes cost a neighborhood its money on 2 of
  the 90 days. So can your stove: try Khonkhor 1 at `?view=48600-48960`.

## The code

    stet test           # some page tests need Chromium
    stet test --scripts # also checks the page's pixels, with Python and Chromium
    stet prove
    stet release        # writes the site to site/dist

The page is all in site/src. In the code, a neighborhood that gets the money is *paid*, and readings
that agree on nothing are *disputed*.

| For | Read |
|-|-|
| The main rules, in order | `agreement`, `haze`, `minute`, `ranking`, `advice` |
| Which minutes count, and their rankings | `hours`, `tally`, `report`, `typical_day`, `days` |
| What a finding can't be trusted for | `cautions`, `close_calls`, `unknowns` |
| The words for the cautions and the hours | `caution_words`, `hour_words` |
| The sums that are drawn, and what they should be | `totals`, `winter`, `scene`, `sums` |
| A lane's columns, and how they're drawn | `grid`, `column`, `bridges`, `layer`, `scale`, `paths` |
| The proofs that span several files | `lone_spikes`, `drawn_plumes`, `lower_levels`, `who_is_paid`, `any_hours`, `caution_proofs` |
| The invented readings, the vars and the views | invent/, state/, views/ |
| The tests' own minutes, models and page helpers | `examples`, `slow_models`, `reading_back` |

The page uses Stet's look, data_table, gestures, range_slider, dialog, floating, shortcuts, list_keys
and icons. Day by day isn't a data_table, since each of its 90 columns is one button. The page also
leaves out two parts that might have fitted. extra/zoomable magnifies a picture in both directions,
but the lanes zoom only in time and are redrawn in finer steps. widgets/tooltips stays beside an
element, but the reading's card has to follow the pointer along a lane.
