# Reviews

## 2027-01-09, at 137121d
I found one small bug, and no lost data, wrong ranking or leak between stations. The first question for the owner matters more than the bug does.

Below, a new tube's wall is 1.245 mm, the minimum is 0.7 mm and the shutdown is on 2028-10-01, unless a case says otherwise.

### The bug
**In a German, Spanish or Brazilian browser, a wall such as 1.235 mm is refused, with a point or a comma.**
- **Input:** With Chromium's language and locale set to de-DE, es-ES or pt-BR, enter a reading of `1.235`, and then of `1,235`. Or add a condenser with README.md's wall of `1.245`.
- **Right answer:** It's saved, in at least one of those spellings. NOTES.md gives walls to three decimals, the portal itself shows this one as 1.235, and no wall may be over 10 mm.
- **What it did:** It said "That could be two numbers. Write 1235 or 1.2350.", and likewise for the others. `1.2350` and `0.850` are saved, so there's a way round it.

### For the owner to decide
NOTES.md or README.md names most of these gaps. They're worst first.

1. **Should a replaced tube keep the old one's plug or approval, with no warning outside its own screen?** This is the open question in NOTES.md, and it can hurt both ways.
   - *A tube at risk is hidden.* R1 C1 reads 0.650 on 2024-10-01, and is recorded as plugged. The firm records its replacement on 2025-04-01, and the new tube reads 1.200 on 2025-10-01 and 0.600 on 2026-10-01. The plan says "No tube in service is known to be at risk."
   - *The crew is told to plug a new tube.* The limit is 1, R4 C1 reads 0.600 and R4 C2 reads 0.650. R4 C1 is approved, and then replaced. The download of "tubes to plug" still has R4 C1, and R4 C2 stays left over. Neither the file nor the Plugs screen mentions the replacement.
2. **Should the plan list replaced tubes that haven't been read since?** A condenser's only suspect tube reads 0.600 on 2026-10-01, and a replacement is recorded for 2026-10-02 by mistake. The plan then says "There are no readings yet.", and neither it nor Tubes shows the tube.
3. **May a loss that's put down to the probe let a tube wait?** One reads 0.850 on 2020-10-01 and on 2026-08-02, and 0.810 on 2026-10-01. It's offered, as too thin from 2027-03-16. With an error of 0.020 it can wait, and isn't too thin until 2043. Nobody is asked to read it again.
4. **Should there be a warning when wear is speeding up?** With an error of 0.020, a tube that reads 1.200, 1.150 and 1.030 on October 1 of 2024 to 2026 can wait. If each year's loss keeps growing by 0.070, it's 0.580 at the shutdown.
5. **Should these imports be refused?** Each reports success.
   - `0,85,1,1` under `wall,row,column,note` is saved as 0 mm, in row 85.
   - `1,1,0,85 pit` and `1,1,1,15mm` under `row,column,wall,note` are saved as 0 and 1.000 mm.
   - `2,2,1.2,2024-10-01` under `row,column,wall,notes` is saved under the form's date.
6. **Two gaps that an earlier ticket settled are still as README.md says.** An inspector invited a second address as an engineer, and it recorded a plug, which the history shows under that address. An engineer who recorded and took back 10,000 plugs 300 times grew the server by about 100 MB, in 8 seconds.

### Smaller things
- Once a shutdown has passed, the screens still label today's wall "At shutdown", under a banner that says tubes are judged as of today. A tube that was 0.850 at its shutdown showed 0.835 there, 19 days later. The downloads say "Today (mm)".
- An old tube's reading can't be kept under the day that it was replaced. It counts as the new tube's, as the ticket asks, and the new tube's own reading for that day is then refused.
- With a probe error, the printed Plugs list wraps each tube's row onto three lines, and a row can be split between pages.

### What I tried
I used the built server, and Chromium for the page. A passed shutdown was simulated.
- **Figures:** 2,852 generated tubes against a model that I wrote for this, with ties, four probe errors, the 90 and 2,190 day edges, and replacements on and beside a reading's day. The lists agreed, and so did the counts in the overview and the preview.
- **The server:** a visitor, another station's engineer and the station's own, invitations from a disabled admin, 20 approvals and plugs at once, a kill during imports, and a call that was repeated after the restart.
- **Sheets:** 42 odd ones, with quotes, decimal commas, repeats and one sheet after another, and files that were cut short or in other encodings.
- **The page:** approving, removing and editing while someone else changed the same thing, recording a replacement and then changing and removing it, moving an engineer whose screen was open, typing on a slow network, other time zones, odd addresses, and printing 2,500 approved tubes.
- **Size:** the plan took under 2 seconds to draw with 10,000 tubes read, and up to 16 with all 90,000.

## 2027-01-09, a second look, at 9e3d309
I found two bugs, and no lost data, wrong figure or leak between stations. The program hasn't changed since the review above, so its bug and its questions still stand. The wall, the minimum and the shutdown are as they were there.

### The bugs
**1. An engineer who ticked one tube can approve all the others, from a list that has just changed.**
- **Input:** The limit is 5, and R1 C1 to R1 C4 read 0.601, 0.602, 0.603 and 0.604 on 2026-10-01. The engineer ticks R1 C1, and the button says "Approve 1 ticked". Just before they click it, an inspector corrects R1 C1 to 1.100.
- **Right answer:** Nothing is approved, and the page says that the list has changed. Rule 7 in NOTES.md is "Nobody approves from a list that has changed since they saw it, and what's approved is what they chose." The page does refuse the click if no tube was ticked, or if another tick is left.
- **What it did:** The button turned into "Approve 3 tubes" under the pointer, and a click there at once approved R1 C2, R1 C3 and R1 C4, with no warning. The same happened when a second engineer approved the ticked tube, with the click 20 ms or 300 ms after the list changed. The approvals can be withdrawn.

**2. The firm can decide for a station under an address that looks just like its engineer's.**
- **Input:** North's engineer is Ned, at ned@example.com. An inspector calls `people/invite` for another "Ned" at North, whose address has a Cyrillic letter (U+0430) for the "a" of "example". Its mail goes to ned@xn--exmple-4nf.com, a domain that the inspector would have to own. That account accepts, and raises the limit from 1 to 50. The inspector then moves it to another station.
- **Right answer:** The station can tell that it wasn't Ned. README.md says that it "can see that, by the addresses in its history and its list of engineers", and the ticket on look-alike engineers asked for it.
- **What it did:** The history shows both that entry and the real Ned's as "Ned (ned@example.com)", and they look the same in Chromium. The list of engineers shows the two addresses alike too, and only until the move. This takes a direct call, since Chromium's own field turns the domain into its xn-- form.

### For the owner to decide
Each of these is as NOTES.md says. They're worst first.

1. **Should a tube that's barely too thin outrank one that's projected to wear through?** The limit is 1. R1 C1 reads 0.699 on 2024-10-01 and on 2026-10-01. R1 C2 reads 1.200 on 2025-10-01 and 0.700 on 2026-10-01. The plug goes to R1 C1, which isn't wearing. R1 C2 is left over, though it's been too thin since 2026-10-02 and is 0.000 at the shutdown. The plan does say that a left-over tube is too thin by now.
2. **Should a sheet that covers two condensers be refused?** Under `unit,date,row,column,wall`, the lines `Unit 1,2024-10-01,1,1,0.750` and `Unit 2,2026-10-01,1,1,1.200` are both saved to the one condenser, with no warning. Its R1 C1 has really been read once, at 0.750, and "Can wait".
3. **Should an import be possible to trace, or to undo?** Its entry in the history has only a count. So once a wrong sheet has been imported under a day that has good readings, nothing says which are which, and "Remove this day" takes both. An earlier ticket left the history as it is.
4. **Should renaming a condenser go in its history?** An inspector swapped the names of Unit 1 and Unit 2, and neither history changed. That name is all that tells the crew which condenser a list is for. The same ticket settled this.

### Smaller things
- An inspector who is entering readings for 2024-05-05, looks at a tube and presses Back finds the form's date set to today, above the list for May 5. The next reading is saved under today.
- The preview of other terms leaves out tubes to read again. A shutdown on 2033-10-01 showed only zeros, though saving it turned a tube that could wait into "Read again".
- Ticks on the plan are lost on a look at a tube and Back, and the button is then the one that approves them all.
- An invitation that the mail relay refuses stays "Invited", and the list of people doesn't say that it never went.

### What I tried
I used the built server, and Chromium for the page.
- **Ticks:** in two lists, over several pages, by range in a long list, with a double click, a double tap or a held key, and while someone else changed the list.
- **Forms:** Cancel, Back and a reload partway through, a question left open while its readings changed, one file after another, lists of plugs, and signing out in another tab.
- **Accounts:** inviting someone again, odd addresses, promoting or disabling an invitee, two admins disabling each other at once, ADMIN_EMAIL set to an address in use, and a relay that was down over a restart or refused one address.
- **Saved data:** upgrading from each of the three earlier layouts, going back, a second server on the same folder, and files that were cut short, altered or missing. It kept everything, or else refused to start.
- **Screens:** searching, sorting and downloading Tubes, charts of extreme readings, widths from 320 to 1,280 pixels, and six languages.
- **Size:** with 6 million readings in 60 condensers, the overview took 0.3 seconds, a restart 2, and the server about 170 MB. A reading was saved in 0.1 seconds with five overviews open.
