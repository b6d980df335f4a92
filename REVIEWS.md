# Reviews

## 9 January 2027, of fbce249

One small bug, in the drawing. No wrong figure, rank or advice, and no panic. Links go after the
page's address, and are in winter 1 with money for two.

### What was tried

All of it was on the built page, in Chromium.

- **The figures, against a separate model written from README.md.** That was 88 links in winters 1,
  3, 4 and 9999, with random hours and budgets, and most of them placed round a gap. It compared every
  measured and estimated column of all thirty lanes, 360 cards, an opened lane's averages, the table,
  who is paid, both charts, and when four of the cautions appear. Nothing differed.
- **Controls:** drags off each edge, handles pushed into each other or out of view, keys in the
  dialog and the lists, taps, a pinch, malformed links, and serving the page from a folder.
- **Two things at once, and things done twice:** a stove at the end of a bridge, a stove for the whole
  winter (0.7 s), a sight pressed twice, and three new winters in a row.
- **1,000 random steps** at a laptop's and a phone's width. After every 50, with the stove out, the
  address gave the same finding in a fresh page.
- **The stripes,** by comparing pictures of the lanes with and without them, pixel by pixel.

### Bug: a narrow estimate can be drawn just like a measured reading

- **Input.** At 1280×800, open `?view=70560-80640`, and look at Salkhit 2 on 24 Jan, 17:00 – 17:30.
  Or open `?view=50400-60480`, peel off the haze, and look at Guur 4 on 7 Jan, 05:30 – 06:00.
- **Right answer.** Both can be told from their measured neighbors. Their cards say "Estimated
  average", README.md says that an estimate is "drawn striped", and the ticket's rule is that one
  "never passes for a measured one".
- **What it did.** Both are solid, with no stripe. No pixel differs from a solid drawing by more than
  1 in 255. The first is solid on a phone too, where a touch brings up no card.
- **How often.** In twelve Week views at 1280×800, it was 1 of the 239 bridges on screen, and 12 of
  178 with the haze peeled off. In thirty Day views it was none of 140. These marks are only a few
  pixels each.

### For the owner to decide

Each of these follows the rules as they're written, but could mislead a planner.

1. **Should there be a caution when a neighborhood is charged nothing because its sensors agreed on
   nothing?** `?rank=45060-45120` says "Insulate Khonkhor and Denj", with Split at 100% and no caution.
   Guur shows 86.3 to Denj's 105.0, since 13 of its minutes count as 0. In one of them it reads 210,
   210, 387 and 447 under a haze of 98. Over its other 47 it adds 110.1. The only remark is that a
   plain average would have sent money to Guur. You've accepted that plumes can cost a neighborhood
   its money, but such minutes move it with no caution in 10 of the winter's 2,160 hours.
2. **Should readings that weren't split water down a lane's three layers?** At
   `?view=61560-61920&rank=61620-61745`, the opened lane of Denj 1 says "Citywide haze 6". The haze
   was 139 to 145 in the five minutes that were split, and the other 120 count as 0. The four parts do
   add up, but with nothing split it would have said "unknown". The card averages in the same way.
3. **Should a bridge carry a brief plume across its gap?** 30 of the winter's 355 bridges have an end
   in one. At `?view=114120-114480`, Zakh 4 is estimated at 652 at 09:00, of which 500 is plume. At
   `?view=60480-60840&rank=60492-60494`, a two-minute stove beside Khonkhor 2 draws a plume for nearly
   two hours. No rank changes.
4. **Should a link that's copied while a stove burns say so?** At `?view=48600-48960`, a stove beside
   Khonkhor 1 makes the advice "Guur and Zakh". The same address opens on "Guur and Khonkhor".

The links in README.md for the limits that you've already accepted were opened too. Each gives the
caution that it should.

## 9 January 2027, a second look, of f1445db

Two small bugs, both in the card. No figure, rank or advice broke a written rule, and nothing
panicked. Links are as above, unless they name a winter or a budget.

### What was tried

- **A hundred winters, against the smoke that was really invented.** A caller that isn't committed
  ranked every day, twelve weeks and the whole of winters 1 to 100, in each of the five preset hours.
  That's 51,600 periods, each also ranked with no plumes at all. It planned all four sights in each
  winter too. The links below were then opened on the built page, in Chromium.
- **Anything left stale:** 60 runs of 2 to 7 random steps, some during a glide or a new winter. After
  each, with the stove out, the lanes, shades, handles, lists, picture, table and both charts matched
  a fresh page.
- **The page while it loads,** also with the processor slowed four times. Back, a reload, and twelve
  new winters in a row, which stayed at 172 MB.
- **Other screens:** widths from 320 to 1,024, a phone on its side, high contrast and printing.
- **Controls:** the handles in turn by mouse, finger and keys, where the focus goes when a button
  vanishes, and whether a phone's buttons stay put as the remarks above them change.

### Bug: the card runs off the window

- **Input.** At 1280×800, press "The busiest stove", and point at the lane that it opens, Zakh 2, at
  20:17.
- **Right answer.** The whole card. README.md says "Point at a lane to see a reading added up", and
  this sight is there to show that lane's plumes.
- **What it did.** More than half of the card is below the window, wherever in the lane you point. The
  haze shows, the buildup is cut through, and the plumes and the sum can't be seen until you scroll.
  Closed lanes lose less. The lowest on screen loses its card's last lines, and once the page is
  scrolled, the highest loses the sensor's name and the time.

### Bug: while the winter is invented, the card says that a working sensor wasn't reporting

- **Input.** At `?view=126360-126720`, point at Salkhit 3 at 19:46, and reload. Keep the mouse moving
  a little.
- **Right answer.** No card, or that the reading hasn't come yet, as the advice says with "Inventing
  the winter…". The sensor reads 139 in that minute.
- **What it did.** It says "This sensor wasn't reporting.", and then changes to 139. That lasted
  0.6 s, and 3.4 s with the processor slowed four times.

### For the owner to decide

1. **Should there be a caution when a neighborhood is down to three or four sensors?** README.md
   accepts that plumes can move the money, but its counts come from winters 1 to 3, and other winters
   do worse. Zakh suffers most, since two of its sensors stand by chimneys. Both cases have Split at
   100% and no caution.
   - **Plumes can win money for a whole evening.** At `?winter=73&view=99000-99360&budget=3`, Zakh is
     paid on 37.1 to Denj's 32.1, though they really add 38 and 68. With no plumes, Zakh would show
     25.6 and Denj would be paid. Two of Zakh's sensors are silent at 19:49, and the two by chimneys
     match, so their cards give 829 and 763 of buildup and no plume. Plumes take Zakh from 20.0 to
     32.5 at `?winter=16&view=111960-112320`, where README.md's most for an evening is 2.7.
   - **They can lose it for a whole day.** At `?winter=41&view=64800-66240`, Zakh 1 is silent. Zakh
     really adds the most, 72, and would be first with no plumes. It's ranked fourth, and the only
     remark is that a plain average would have paid it. With money for two, plumes gave one
     neighborhood's money to another with no caution in 42 of the 51,600 periods, and Zakh lost in 37.
     This widens the first question of the review above.
2. **Is 3 µg/m³ wide enough for a close call?** The figures run low, as README.md says, but not
   equally. Over the whole of `?winter=24`, Denj is paid on 53.3 to Guur's 49.8 with no caution, though
   they really add 59.5 and 61.1. That was one whole winter in the hundred.
3. **Should the page work on paper and in high contrast?** Try `?view=57600-67680&hours=22-6`. In both,
   Day by day has no marks. Printed without backgrounds, the lanes' other hours are blank, as if no
   sensor had reported. In high contrast, A typical day marks all 24 hours as chosen.
4. **Should the handles tell a screen reader the date and time?** They give the minute of the winter,
   such as "60601" for 12 Jan, 02:01.
