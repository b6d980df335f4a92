# Reviews

## 9 January 2027, of fbce249

One small bug, in the drawing. No wrong figure, rank or advice, and no panic. Links go after the
page's address, and are in winter 1 with money for two.

### What was tried

All of it was on the built page, in Chromium.

- **The figures, against a separate model written from README.md.** That was 88 links in winters 1,
  3, 4 and 9999, with random hours and budgets, and most of them placed round a gap. It compared every
  measured and estimated column of all thirty lanes, 360 cards, an opened lane's averages, the table,
  who is paid, both charts, and when four of the cautions appear. Nothing differed.
- **Controls:** drags off each edge, handles pushed into each other or out of view, keys in the
  dialog and the lists, taps, a pinch, malformed links, and serving the page from a folder.
- **Two things at once, and things done twice:** a stove at the end of a bridge, a stove for the whole
  winter (0.7 s), a sight pressed twice, and three new winters in a row.
- **1,000 random steps** at a laptop's and a phone's width. After every 50, with the stove out, the
  address gave the same finding in a fresh page.
- **The stripes,** by comparing pictures of the lanes with and without them, pixel by pixel.

### Bug: a narrow estimate can be drawn just like a measured reading

- **Input.** At 1280×800, open `?view=70560-80640`, and look at Salkhit 2 on 24 Jan, 17:00 – 17:30.
  Or open `?view=50400-60480`, peel off the haze, and look at Guur 4 on 7 Jan, 05:30 – 06:00.
- **Right answer.** Both can be told from their measured neighbors. Their cards say "Estimated
  average", README.md says that an estimate is "drawn striped", and the ticket's rule is that one
  "never passes for a measured one".
- **What it did.** Both are solid, with no stripe. No pixel differs from a solid drawing by more than
  1 in 255. The first is solid on a phone too, where a touch brings up no card.
- **How often.** In twelve Week views at 1280×800, it was 1 of the 239 bridges on screen, and 12 of
  178 with the haze peeled off. In thirty Day views it was none of 140. These marks are only a few
  pixels each.

### For the owner to decide

Each of these follows the rules as they're written, but could mislead a planner.

1. **Should there be a caution when a neighborhood is charged nothing because its sensors agreed on
   nothing?** `?rank=45060-45120` says "Insulate Khonkhor and Denj", with Split at 100% and no caution.
   Guur shows 86.3 to Denj's 105.0, since 13 of its minutes count as 0. In one of them it reads 210,
   210, 387 and 447 under a haze of 98. Over its other 47 it adds 110.1. The only remark is that a
   plain average would have sent money to Guur. You've accepted that plumes can cost a neighborhood
   its money, but such minutes move it with no caution in 10 of the winter's 2,160 hours.
2. **Should readings that weren't split water down a lane's three layers?** At
   `?view=61560-61920&rank=61620-61745`, the opened lane of Denj 1 says "Citywide haze 6". The haze
   was 139 to 145 in the five minutes that were split, and the other 120 count as 0. The four parts do
   add up, but with nothing split it would have said "unknown". The card averages in the same way.
3. **Should a bridge carry a brief plume across its gap?** 30 of the winter's 355 bridges have an end
   in one. At `?view=114120-114480`, Zakh 4 is estimated at 652 at 09:00, of which 500 is plume. At
   `?view=60480-60840&rank=60492-60494`, a two-minute stove beside Khonkhor 2 draws a plume for nearly
   two hours. No rank changes.
4. **Should a link that's copied while a stove burns say so?** At `?view=48600-48960`, a stove beside
   Khonkhor 1 makes the advice "Guur and Zakh". The same address opens on "Guur and Khonkhor".

The links in README.md for the limits that you've already accepted were opened too. Each gives the
caution that it should.
