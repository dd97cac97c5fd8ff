# Reviews

## 2027-01-09, at 137121d
I found one small bug, and no lost data, wrong ranking or leak between stations. The first question for the owner matters more than the bug does.

Below, a new tube's wall is 1.245 mm, the minimum is 0.7 mm and the shutdown is on 2028-10-01, unless a case says otherwise.

### The bug
**In a German, Spanish or Brazilian browser, a wall such as 1.235 mm is refused, with a point or a comma.**
- **Input:** With Chromium's language and locale set to de-DE, es-ES or pt-BR, enter a reading of `1.235`, and then of `1,235`. Or add a condenser with README.md's wall of `1.245`.
- **Right answer:** It's saved, in at least one of those spellings. NOTES.md gives walls to three decimals, the portal itself shows this one as 1.235, and no wall may be over 10 mm.
- **What it did:** It said "That could be two numbers. Write 1235 or 1.2350.", and likewise for the others. `1.2350` and `0.850` are saved, so there's a way round it.

### For the owner to decide
NOTES.md or README.md names most of these gaps. They're worst first.

1. **Should a replaced tube keep the old one's plug or approval, with no warning outside its own screen?** This is the open question in NOTES.md, and it can hurt both ways.
   - *A tube at risk is hidden.* R1 C1 reads 0.650 on 2024-10-01, and is recorded as plugged. The firm records its replacement on 2025-04-01, and the new tube reads 1.200 on 2025-10-01 and 0.600 on 2026-10-01. The plan says "No tube in service is known to be at risk."
   - *The crew is told to plug a new tube.* The limit is 1, R4 C1 reads 0.600 and R4 C2 reads 0.650. R4 C1 is approved, and then replaced. The download of "tubes to plug" still has R4 C1, and R4 C2 stays left over. Neither the file nor the Plugs screen mentions the replacement.
2. **Should the plan list replaced tubes that haven't been read since?** A condenser's only suspect tube reads 0.600 on 2026-10-01, and a replacement is recorded for 2026-10-02 by mistake. The plan then says "There are no readings yet.", and neither it nor Tubes shows the tube.
3. **May a loss that's put down to the probe let a tube wait?** One reads 0.850 on 2020-10-01 and on 2026-08-02, and 0.810 on 2026-10-01. It's offered, as too thin from 2027-03-16. With an error of 0.020 it can wait, and isn't too thin until 2043. Nobody is asked to read it again.
4. **Should there be a warning when wear is speeding up?** With an error of 0.020, a tube that reads 1.200, 1.150 and 1.030 on October 1 of 2024 to 2026 can wait. If each year's loss keeps growing by 0.070, it's 0.580 at the shutdown.
5. **Should these imports be refused?** Each reports success.
   - `0,85,1,1` under `wall,row,column,note` is saved as 0 mm, in row 85.
   - `1,1,0,85 pit` and `1,1,1,15mm` under `row,column,wall,note` are saved as 0 and 1.000 mm.
   - `2,2,1.2,2024-10-01` under `row,column,wall,notes` is saved under the form's date.
6. **Two gaps that an earlier ticket settled are still as README.md says.** An inspector invited a second address as an engineer, and it recorded a plug, which the history shows under that address. An engineer who recorded and took back 10,000 plugs 300 times grew the server by about 100 MB, in 8 seconds.

### Smaller things
- Once a shutdown has passed, the screens still label today's wall "At shutdown", under a banner that says tubes are judged as of today. A tube that was 0.850 at its shutdown showed 0.835 there, 19 days later. The downloads say "Today (mm)".
- An old tube's reading can't be kept under the day that it was replaced. It counts as the new tube's, as the ticket asks, and the new tube's own reading for that day is then refused.
- With a probe error, the printed Plugs list wraps each tube's row onto three lines, and a row can be split between pages.

### What I tried
I used the built server, and Chromium for the page. A passed shutdown was simulated.
- **Figures:** 2,852 generated tubes against a model that I wrote for this, with ties, four probe errors, the 90 and 2,190 day edges, and replacements on and beside a reading's day. The lists agreed, and so did the counts in the overview and the preview.
- **The server:** a visitor, another station's engineer and the station's own, invitations from a disabled admin, 20 approvals and plugs at once, a kill during imports, and a call that was repeated after the restart.
- **Sheets:** 42 odd ones, with quotes, decimal commas, repeats and one sheet after another, and files that were cut short or in other encodings.
- **The page:** approving, removing and editing while someone else changed the same thing, recording a replacement and then changing and removing it, moving an engineer whose screen was open, typing on a slow network, other time zones, odd addresses, and printing 2,500 approved tubes.
- **Size:** the plan took under 2 seconds to draw with 10,000 tubes read, and up to 16 with all 90,000.
