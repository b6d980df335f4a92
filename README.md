# Whose Smoke Is It

A web page that invents a winter of minute-by-minute readings from thirty smoke sensors in a ger
district of Ulaanbaatar. It peels each reading into citywide haze, neighborhood buildup and plumes
from a nearby stove, and ranks the six neighborhoods by the smoke that they add themselves, all day
or in chosen hours. The places and the readings are all made up.

    stet run --watch    # serves it at http://127.0.0.1:8080
    stet test           # some page tests need Chromium
    stet test --scripts # also checks the page's pixels, with Python and Chromium
    stet prove
    stet release        # writes the site to site/dist

It's written in Stet, whose pages are experimental, and it has only been tried in Chromium.

The links below go after the page's address. The counts were measured once, with money for two.

## Using it

- **Zoom** from the winter to one evening with the buttons, a pinch, or Ctrl and the wheel. The strip
  above the lanes carries the view along the winter.
- **Drag across the lanes,** or move the two handles, to rank that period. Otherwise the page ranks
  what's in view. A handle moves only its own end, so you can zoom in on each end to set it to the
  minute. The address keeps the period, so a link shows the same finding. The rest of the lanes is
  dimmed, but never the neighborhoods' names and ranks.
- **Press a layer** in the legend to peel it off. Point at a lane to see a reading added up, or click
  it to see its layers apart. An opened lane also counts the readings in the counted minutes that
  weren't split for want of sensors in its neighborhood, and for want of neighborhoods. Where both
  were short, it counts the first.
- **The card** stays beside the pointer, and wholly inside any window that's large enough for it. If
  nothing in a column of several minutes was split, it gives the three layers as unknown. Until a
  column has been invented, it says that the reading hasn't come yet.
- **Light a stove** beside an opened lane's sensor, and compare what that does to a plain average
  and to the ranking. "Try to fool it" does so for you. A stove isn't kept in the address.
- **Print it** for a meeting. A printout is dark on white, and the same with backgrounds or without.
  Nothing on it scrolls, and the picture stays a night scene.

## How a reading is split

1. A neighborhood's **level** is the highest reading that most of its reporting sensors back. A
   sensor backs a level if it reads that much, or up to 10 µg/m³ plus 15% more. If they agree on
   nothing, the level is 0.
2. The **haze** is the second lowest of the neighborhoods' levels.
3. A reading is haze up to that height. Above it, it's **buildup**, unless it's too high to back the
   level, or the haze if that's higher. Then the part above that is a **plume**. If the sensors agree
   on nothing, their lowest reading stands in for the level here.
4. A neighborhood **adds** its level less the haze, or nothing if it's below the haze. It's ranked by
   the average of that over the minutes that could be split, if those are at least half of the
   period. A tie shares its place.

## Short gaps

- **A gap of 120 silent minutes or fewer is bridged** with a straight line, from the sensor's last
  reading before it to its first after it (`?view=60480-60840`, Khonkhor 2). Each minute's estimate
  is the nearest whole number, and a half goes up. The ends are the readings on show, so they include
  your stove's smoke. A longer gap stays empty, and so does one with no reading at one end.
- **An estimate is peeled like a reading,** against the level and the haze of that minute's real
  readings. It never counts as a sensor that's reporting, even toward its own split. So it isn't
  split unless 3 others in its neighborhood were reporting, and the blackout's estimates are left whole
  (`?view=61560-61920`).
- **It's drawn striped,** in its layers' colors, and its card says that it's estimated.
- **It's also underlined** in white, or in black on paper. That marks a column that's too narrow or too
  low for stripes, whatever is peeled off, and it's never dimmed. Under a very narrow one it's a dot
  (`?view=70560-80640`, Salkhit 2 on 24 Jan).
- **A column that has a real reading** is the average of its real readings alone. One that lies in a
  bridged gap is the average of its estimates.
- **No figure outside the card uses an estimate.** The ranking, the cautions, the charts, the strip
  and the scale that the lanes share come from real readings, and so do an opened lane's averages and
  reasons. An opened lane draws the estimates too, and its rows are tall enough for them.

## The hours

- **Choose a start and an end** in whole hours, which may pass midnight, or press All day, Mornings,
  Midday, Evenings or Nights. The address keeps them as `hours=22-6`, and leaves out all day. The
  start is 0 to 23, the end is 1 to 24, and they differ. Anything else in an address means all day,
  and the two lists don't offer the other end's hour. They stay through zooming, selecting and
  another winter. "Worth a look" goes back to all day.
- **A minute counts** if it's in the ranked period and in the hours, with the end left out. The
  table, the advice, the remarks, the picture, and an opened lane's averages and reasons use those
  minutes alone. Wherever this file speaks of a share of the period, it's a share of those.
- **If no minute counts,** nobody is ranked, everything is unknown, and the one remark says why
  (`?view=61560-61920&hours=6-10`).
- **The lanes** draw every minute, and dim the other hours where a step is an hour or less. An opened
  lane's three layers are unknown if none of its counted readings was split.
- **A typical day** has what each neighborhood adds in each of the 24 hours of the ranked period,
  and marks the chosen ones. Each figure is the table's for that hour alone. It's unknown where that
  would be unranked, and blank where the period doesn't touch the hour.
- **Day by day** ranks each run of the hours alone, with the same budget. It takes only those that
  are wholly in the period, and names each for the date on which it starts. "57 of 88" means paid on
  57 of its 88 ranked days. Pressing a day selects it. With fewer than two days, it's left out.
- **The stove** burns through its whole period, and its report compares places in the chosen hours.

## When the page cautions

There's one remark for each kind of caution, and none changes a figure or who is paid. A period gets
advice however short it is.

- **A tie** isn't covered by the money, or a neighborhood **can't be ranked.**
- **It's a close call** if the last one paid leads the next ranked one by under 3 µg/m³, even if that
  one adds nothing (`?rank=117375-117390&budget=3`). If several share the next place, the first in
  the table is named.
- **A ranked neighborhood had less than nine tenths of the period split.** Each is named with its
  Split figure, since its smokiest hours may be missing. At `?winter=4&view=11520-12960`, Khonkhor
  really adds 54 but shows 19.8, so Guur is paid, which really adds 30.
- **A ranked neighborhood's sensors agreed on nothing** in more than a tenth of the period. Those
  minutes count as 0, so its figure may be too low. Each is named with its count of them, the most
  first. Only a minute that was split for it adds to the count, and not one in which its sensors
  really agree on 0. It follows the readings on show, so it includes your stove. At
  `?winter=41&view=64800-66240`, Zakh really adds the most, 72, but has 223 such minutes and is fourth
  on 45.5.
- **The haze fell to 0** because two or more neighborhoods' sensors agreed on nothing. The whole
  city's smoke is then charged to the others, so the figures may be too high. That happens in about
  60 minutes of a winter. At `?rank=72481-72482`, every sensor reads 193 or more, and clean Bulag
  adds 218. A minute isn't counted if two other neighborhoods really have a level of 0.
- **The haze was found without a neighborhood** that had too few sensors, so the figures may be too
  low. The minutes are counted for each neighborhood separately. At `?view=69480-69720`, with Bulag
  dark, Khonkhor shows 4.4 and really adds 80.
- **A neighborhood that's paid wouldn't be on most days.** That's one that's ranked on seven days or
  more, and would be paid on fewer than half of those. Each is named with both counts
  (`?rank=4320-14400`).

Each caution about the haze appears only if someone is ranked, and its minutes are more than a tenth
of the period.

The picture marks what it doesn't know in the "Not split" color, and its text for screen readers says
the same. That's each unranked neighborhood, the haze if no minute has one (`?view=61620-61740`), and
the plumes of any other sensor that had no reading split. Until the period has been invented, the
haze and all six are unknown.

## The rules

### Proved

These hold for any readings from 0 to 9999, and not only for the invented ones. They're about the
numbers that the page works out. Getting those onto the screen is [only tested](#only-tested).

#### Splitting a reading

- **The three layers add up to the whole-number reading,** and each ends where
  [the steps above](#how-a-reading-is-split) say (`Minute.peel`, `shared_level`, `city_haze`).
- **Where too few were reporting, a reading isn't split,** and otherwise it always is
  (`Minute.peel`). It takes 3 of the neighborhood's 5 sensors, and that many in 4 of the 6
  neighborhoods. The readings left whole for each reason are counted correctly
  (`reasons_are_counted`).

#### The ranking and the money

- **A neighborhood adds its level less the haze** (`Minute.buildup`), and a minute that isn't split is
  left out of its average. Whatever it's charged in a minute, most of its reporting sensors have at
  least that much buildup, and no plume (`charged_smoke_is_drawn_as_buildup`).
- **The smokier comes first.** A neighborhood is ranked if at least half of the period was split. Its
  place is one more than the number of ranked ones with a higher average (`place_among`,
  `smokier_comes_first`).
- **The money goes to the smokiest** (`paid_standings`, `money_goes_to_the_smokiest`). A neighborhood is
  paid exactly when it's ranked, adds some smoke, and there's money for it and for every ranked one
  that adds as much or more. They're listed with the smokiest first.

#### Spikes

These don't cover the whole of a real plume. As it rises and fades, it passes through readings that
are close to the neighbors', and [those can raise a rank and win money](#where-the-proofs-about-spikes-stop).

- **A spike seen by one sensor alone never raises its neighborhood's rank,** wins it money or adds to
  its paid days (`lone_spikes_never_raise_rank`, `lone_spikes_gain_nothing`). A spike is alone if it's
  more than 10 µg/m³ plus 15% from every neighbor's reading. That holds for any period and hours, and
  any number of spikes in that neighborhood, one to a minute.
- **A minute's reading that has a plume never raises its neighborhood's figure or rank,** or wins it
  money, compared with anything else that the sensor might have read (`plumes_never_raise_rank`).
  That holds even if it isn't alone, and for several in one minute.
- **Your stove only adds lone spikes** (`with_stove`), so its report never has its neighborhood climb
  by its own smoke (`Scene.stove_effect`). Putting it out gives back the readings as they were
  invented (`Scene`).

#### The lanes and the card

- **A column that has real readings is their average,** layer by layer (`Winter.totals`,
  `Winter.pooled`, `lane_columns`). That stays true while the winter is invented, and as stoves are
  lit and put out.
- **The whole-number averages add up too,** with "Not split" as a fourth part. Rounding moves each by
  less than 1 µg/m³, so an empty layer stays empty (`Totals.mean_parts`). A reading that wasn't split
  counts as 0 in the three layers, so they look low where many weren't.
- **The card only says that a sensor wasn't reporting if it read nothing in the whole column.** It says
  that the reading hasn't come yet exactly when some of the column has yet to be invented (`column_for`).
- **A column has estimates exactly when it lies in a gap of 120 minutes or fewer** with a reading at
  each end (`bridge_over`, `lane_columns`). So no estimate takes the place of a real reading
  (`estimated_totals`).
- **An estimate is the whole number nearest to the line, and lies between the two readings that it
  joins** (`Bridge.estimate`). An estimated column is the average of its estimates, and lies between
  them too (`estimated_totals`, `lane_columns`).
- **An estimate's layers add up to it,** and end where a reading's would against that minute's real
  level and haze. It's split exactly when enough real sensors were reporting (`Bridge.peel`,
  `Minute.peel_smoke`).

#### The hours and the days

- **Only the counted minutes matter** to the table, the advice, the remarks, the picture and the
  days. A reading in any other minute changes none of their numbers (`report_on`,
  `other_minutes_change_nothing`). An opened lane adds up the same minutes, once the period has been
  invented (`Winter.counted_totals`).
- **With all day chosen, every minute of the period counts** (`all_day_counts_every_minute`).
- **Each figure of the typical day is the ranking's for that hour alone.** It's blank just where the
  period has none of the hour, and otherwise unknown just where it's unranked (`typical_day`).
- **Each day in "Day by day" lies wholly in the period, and is ranked and paid on its own minutes**
  (`Hours.whole_runs`, `rank_days`, `Day.outcome`).
- **A count such as "57 of 88" is right for the days that were found** (`score_of`), and so is the
  caution that a paid neighborhood wouldn't be on most days (`seldom_paid`). That no day is missed or
  found twice is only tested.

#### The cautions

- **A close call is found exactly when the last one paid leads the next ranked one by under 3**
  (`close_call`). If none is found, every one that's paid leads every other ranked one by 3 or more
  (`no_close_call_is_hidden`).
- **Two cautions name exactly the neighborhoods that [they should](#when-the-page-cautions):** those
  ranked on less than nine tenths of the period, and those that the haze was found without
  (`thin_ranks_follow_the_readings`, `haze_cautions_follow_the_readings`).
- **The caution about agreeing on nothing names exactly the ranked neighborhoods whose sensors did so
  in over a tenth of the counted minutes,** and each one's count is right. Only a minute that was split
  for it adds to that (`disputes_follow_the_readings`, `is_disputed`). So a ranked one is always
  named if, in over a tenth of the counted minutes, it's charged nothing while all its reporting
  sensors read above the haze.
- **The caution that the haze fell to 0 is raised exactly when someone is ranked and over a tenth of
  the minutes were flagged** (`haze_cautions_follow_the_readings`). A minute with a haze of 0 is always
  flagged if no neighborhood's sensors really agree on 0 (`Minute.has_fallen_haze`). Whether any other
  minute is flagged is only tested.
- **The neighborhoods that are unknown in the picture are just the unranked ones,** and the haze is
  unknown just when no minute has one (`marks_follow_the_readings`).

### Checked as the page runs

The proofs are about calls that return. They don't say that the page never stops at a guard, such as
those that a sum fits its type, or that a period and its columns lie inside the winter.

### Only tested

- All that the page draws and does. The proofs end at the numbers, and don't cover the outlines, the
  words of the advice and its cautions, or which sensor, period, hours and budget a view asks about.
  Page tests read back the lanes, the table, the card, the picture and both charts, and compare them
  with sums of their own.
- The last step to each printed figure: dividing a proved total to get Adds or an hour of the typical
  day, and working out the Split percentage.
- Reading the hours from an address, the count of minutes beside the period, which hours are dimmed,
  and when the layers of a card or an opened lane are unknown.
- That an estimate is striped and underlined and its card says so, and that a bridge follows your
  stove. test/estimates.py checks by the pixels that an estimated column looks neither measured nor
  empty. That a phone's names stand in front of the shades was only checked in pictures.
- That the card is inside the window, in four sizes of window.
- That a printout can be read and has its marks. test/paper.py measures every line of text on A4,
  upright and sideways. Where the sheets break was only checked in pictures.
- That a caution's remark appears just when it's raised, with the right names and numbers, and which
  neighborhood a close call names if several share a place. Generated periods check these against
  models.
- The cautions about a tie, and about who can't be ranked.
- The places by a plain average and who it would have paid, the heights in the picture, and which
  sensors' plumes it marks as unknown.
- That the stove adds any smoke, and in what puffs.
- That the ranking finds the smoke that was really invented. Over the whole of each of three
  winters, it has the true order, and each figure is less than 20 µg/m³ too low. A shorter period
  can be further off.

## Where the proofs about spikes stop

**A real plume can raise a rank.** It rises and trails off through readings that are close to the
neighbors'. Those aren't alone, they're drawn as buildup, and they count. Say that Zakh reads 190,
195, 200, 205 and 210, Khonkhor 201 and the rest 100. Moving the 190 to 240 takes Zakh from second
to first, though moving it to 250 doesn't. No method can ignore every rise at a single sensor, since
a shared rise is just five of those.

The stove that you can light never makes such a reading, so failing to fool the ranking with it says
nothing about this case. The invented plumes do make them. When that was measured once, over the 270
evenings of winters 1 to 3, a neighborhood's own plumes raised its rank twice, and its figure by
2.7 µg/m³ at most. In winter 1, they won it money in 18 of 8,640 quarter hours, in one of 2,160 hours
(`?rank=47460-47520`), and on no evening or day.

- A column that's wider than a minute is an average, so one that shows a plume may have such
  readings in it too.
- Plumes that happen to match at most of a neighborhood's sensors count too, and are drawn as
  buildup. Where only three sensors report, two plumes that match can win money for a whole evening
  (`?winter=73&view=99000-99360&budget=3`, Zakh).
- The proofs compare a spike with another reading, and not with silence. A sensor with a plume is
  still reporting, so it can be the third that lets a minute be split and counted.
- They're about a neighborhood's own spikes. A spike can *lower* its neighborhood's level, because
  that sensor no longer backs the others. That may let another neighborhood past it, or lower the
  haze and so raise the others' figures. In winter 1, plumes cost a neighborhood its money on 2 of
  the 90 days. So can your stove: try Khonkhor 1 at `?view=48600-48960`.

## What else the method can't do

- If a neighborhood's sensors agree on nothing, it's charged nothing for that minute, since leaving
  the minute out would let a spike raise its average. That can cost it its money, and there's only a
  caution if it happens in over a tenth of the period. The lanes still draw the smoke that all its
  sensors saw as buildup. This is also why the haze lets off the lowest neighborhood, though it
  can't let off two.
- What even the second cleanest neighborhood adds is taken for haze, so the figures run low.
- A bridge knows only its two ends. It misses whatever came and went in the gap, and if an end is in
  a plume, it draws that plume out across the gap.

## The code

The page is all in site/src. The rules are in agreement, haze, minute, ranking and advice, in that
order. hours says which minutes count, tally adds them up in one pass, and report, typical_day and
days rank them. lone_spikes, drawn_plumes, lower_levels, who_is_paid and any_hours have the proofs that
span them. cautions, close_calls and unknowns find what a finding can't be trusted for. totals,
winter and scene keep the sums that are drawn, and sums says what those should be. bridges works out
the estimates, which are never stored among the readings, and column decides what a lane's
column holds. invent/ makes the readings, state/ has the vars, and views/ draws them. The scripts in test/
judge the built page by its pixels, which a page test can't read.

The page uses Stet's look, data_table, gestures, range_slider, dialog, floating, shortcuts, list_keys
and icons. Day by day isn't a data_table, since each of its 90 columns is one button. The page also
leaves out two parts that might have fitted. extra/zoomable magnifies a picture in both directions,
but the lanes zoom only in time and are redrawn in finer steps. widgets/tooltips stays beside an
element, but the reading's card has to follow the pointer along a lane.
