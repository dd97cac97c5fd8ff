# Notes

## Open questions
None.

## Rules that always hold
1. A condenser's plugged and approved tubes together never exceed the limit that its station set.
2. Every tube at risk is plugged, approved, offered for approval or listed as left over.
3. A tube with one reading is never given a wear rate, and is never said to last.
4. A station's engineers see only their own station and its condensers.
5. Only the firm enters, corrects or removes readings or replacements, or sets a probe error.
6. Only a station's own engineers set its terms, approve its tubes and record its plugs.
7. An engineer only ever approves tubes that they chose, from the list as they saw it.
8. Every change to a condenser's readings, replacements, probe error, terms or plugs goes in its history, under the name and address of whoever made it, and nobody can rewrite that.
9. An approval only goes when the engineer withdraws it or the tube is plugged, and a plug only when they take it back.
10. A condenser's readings, replacements, terms, plugs and history belong to that condenser's station.
11. The headline, the tube sheet and the lists agree on which tubes to plug now, and which are left over.
12. No tube is said to wait on readings that are too close or too old.
13. Weak evidence never takes a tube at risk off the lists. A loss that's put down to the probe isn't wear, so that may.
14. An engineer learns nothing about another station's engineers.
15. No tube is said to wait if steady wear, with every reading within the probe error, could leave it too thin on the day that it's judged.
16. Approving a borderline tube never takes a plug that a tube at risk needs.
17. With a probe error of 0, every loss counts whole and no tube is borderline.
18. Nothing that was read before a tube was replaced affects the new tube's rate, projection, margin or standing.
19. Recording, changing or removing a replacement never loses or alters a reading.
20. No replaced tube is plugged or approved without the plan and the Plugs screen saying so.
21. A reading that's entered by hand is saved with the wall that was typed, under the date that was chosen.

## Other rules
### People
- Nobody joins by themselves. The firm invites them.
- An **engineer** belongs to one station, or to none until the firm chooses one. They see everything about its condensers, and do what rule 6 says.
- An engineer can list their own station's engineers, with each one's name, address, and whether they're invited, active or disabled. Someone who is disabled before accepting is shown as disabled. They can change nothing there.
- An **inspector** works for the firm. They see every station, add stations and condensers, look after readings and replacements, and invite, move and disable engineers.
- An **admin** is an inspector who also invites the firm's own people and gives out roles.
- An unused invitation is withdrawn when whoever last sent it is disabled or given a lower role. Undoing that doesn't bring it back, but the address can be invited afresh. One that was last sent before the portal recorded senders stays as it is.

### Stations and condensers
- No two stations share a name, and nor do two condensers at one station.
- A condenser can't shrink past a tube that has a reading, a replacement or a plug, and can only be removed while its history is empty. So one that has ever had a probe error or a replacement can't be removed.

### Readings
- Walls are in millimeters, to three decimals. Rows and columns count from 1, up to 300.
- In every field that takes millimeters, a point or a comma is the decimal mark, whatever the browser's language. Neither separates thousands.
- A tube has at most one reading a day. The same reading sent twice is kept once, and a different one for that day is refused.
- A reading is refused if it's outside the tube sheet, dated in the future or before 1950, or over a quarter thicker than a new tube.
- The form for a reading starts at today in a new tab. After that, each tab keeps each condenser's date through Back, a reload, a link and a look at another day's list. Only a link, followed on a later day than the date was last chosen or used, starts it at today again.
- A half-typed reading is never put back in the form under another date. It's quoted in a notice instead, as it also is if the date was changed since the screen opened.
- An imported sheet has up to 10,000 readings, and is saved whole or not at all. Its dates are written as 2026-10-31.
- A sheet has one column each for the row, the column and the wall, and at most one for the date. "Thickness" means the wall too.
- A sheet with a "date" column may have any others, which are ignored, apart from the next rule. One without may only have notes besides, as README.md says. A column counts if it has a name or anything in it, and the refusal names it.
- A sheet is refused whole if a column headed "unit" or "condenser" has two different values. Case and surrounding spaces don't count, in the heading or the values, and nor do blank cells. The refusal names the column, and says to import one condenser at a time.
- A sheet is refused if a quoted cell of several lines seems to have a row and a column in it, as happens between two ditto marks.

### Replaced tubes
- On a tube's screen, the firm records the day that it was replaced, changes that day or removes the record. Any tube in the condenser can have one, even if it has never been read. The day can't be in the future or before 1950, as for a reading.
- A tube has one such day, so a second replacement overwrites the first. It has none until the firm records one.
- Only readings from that day on, including the day itself, count in the tube's figures, standing and chart, and in the lists, counts and downloads. Those are the readings that the rules below mean. With none, it's like a tube that has never been read.
- The earlier readings stay on the Readings screen, and the firm can still enter, correct and remove them. The tube's screen gives the day, and lists them marked as the old tube's, to the station too.
- A replaced tube keeps its plug or approval, which counts against the limit and keeps it off the ranked lists, until the engineer takes that back.
- Every tube that has both a replacement and a plug or an approval is warned of, whatever their dates, and even with no readings. The plan and the overview count those beside the headline. The plan links to each, and says that the engineer should take back any that was the old tube's, as the tube's own screen does.
- A list on the Plugs screen that has such a tube gets a "Replaced on" column, on paper too. The crew's download, which has just the approved tubes, then has that as its last column.

### Wear
- A tube's wear rate is the fastest loss from any earlier reading to the day of its latest one, apart from those that are put down to the probe. The wall of a new tube never counts as a reading.
- Walls don't grow back. So a projection starts from the thinnest reading, on the day of the latest, and a rate is never below zero. The loss since a reading is down to the thinnest if that came later, and otherwise down to the latest.
- So the thinner reading is believed, until the firm corrects it. Walls of 1.1, 0.75 and 1.1 mm, a year apart, give 0.175 mm a year.
- A rate that rests on under 30 days is kept, however alarming, and is marked as rough.
- A tube is at risk if its wall is below the minimum already, or is projected to be on the day of the shutdown. Exactly the minimum is enough.
- A tube that isn't at risk can wait only if its first and latest readings are at least 90 days apart, and the day that it's judged on is at most 2,190 days after the latest. So none can wait for a shutdown that's over six years off.
- One whose readings fall short of that, and that isn't at risk, plugged or approved, is "Read again", and can't be approved. The plan lists those, thinnest first, each with the first reason that applies: "One reading", "Readings too close" or "Last read too long ago". The plan and the overview count them.
- Tubes that are already too thin rank first, thinnest first. The rest rank by the day that they become too thin, then by their wall at the shutdown, then by row and column.

### The probe's error
- Each condenser has a probe error, which is the most that any of its readings, old or new, may be off either way. It's from 0 to 0.200 mm, to three decimals, and 0 until it's set. It's shown beside the terms, even before there are any.
- If a reading is under 90 days before the tube's latest, and the loss since it is at most twice the error, that loss counts as zero. The tube's screen gives each loss that was put down to the probe. A tube that was read below the minimum is too thin whatever the error.
- A tube whose first and latest readings are at least 90 days apart has a margin of error × (1 + 2 × ahead ÷ span), rounded up to 0.001 mm. The span is the days between those readings. Ahead is the days from the latest to the day that it's judged on, and never below zero. Other tubes have none, and nor has any until there are terms.
- Unless the error is 0, the margin is beside the projected wall in the tables, the downloads and the tube's screen. The tube's chart draws it down from the projected wall.
- A tube that would otherwise wait is "Borderline" if its projected wall, less its margin, is below the minimum. Exactly the minimum is enough to wait. The margin never changes which tubes are at risk, their ranking, or which must be read again.
- The plan lists borderline tubes after those left over, by projected wall less margin, lowest first, then by row and column. The plan, the overview and the preview of other terms count them, if there are any.

### Terms and plugs
- The terms are the shutdown date, the minimum wall and the plug limit. Each condenser has its own.
- A shutdown can be set from today to ten years ahead. Once it has passed, tubes are judged as of today, and none can be approved until there's a new date. Days change at midnight UTC.
- The minimum has to be below a new tube's wall, and the limit can't be more than the condenser's tubes. So an edit to a condenser that the terms wouldn't fit is refused until the station has lowered them.
- The limit can't be lowered below the tubes that are plugged or approved.
- The engineer may approve any tubes at risk that fit the limit, and not only those that are offered. An approval stands until it's withdrawn or the tube is plugged.
- Spare plugs are the limit, less the tubes that are plugged or approved, less the other tubes at risk, and never below zero. The engineer may tick and approve up to that many borderline tubes, so none can be ticked while no plug is spare. An approval of more is refused whole, and says how many are spare. None is offered or ticked unasked.
- An approved tube stays approved, whatever happens to the error or the readings. So a tube that comes to be at risk later may be left over, until the engineer withdraws a borderline one.
- For rule 7, the plan's lists count as one, with their margins. A change to the borderline list refuses an approval from the others, and the other way round.
- After someone else changes those lists, the next click on any Approve button approves nothing, and the page says so. The click after that works.
- A ticked tube loses its tick if it leaves its list, or that list can no longer be ticked. The page then says at once that the list has changed.
- Any tube can be recorded as plugged, such as one that leaked, if it fits the limit. Such a record can be taken back. The station records plugs, and the firm can't.

### History
- An entry shows its account's name and address, even once that engineer has moved to another station.
- A replacement's entry gives the tube and the day that was recorded or removed. If the day was changed, it gives the earlier one too.
- A probe error's entry gives the new figure, and an import's gives only the number of readings. Edits to a condenser's name, size and new wall aren't recorded.
