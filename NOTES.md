# Notes

## Open questions
None.

## Rules that always hold
1. A condenser's plugged and approved tubes together never exceed the limit that its station set.
2. Every tube at risk is plugged, approved, offered for approval or listed as left over, however weak its readings are. A loss that's put down to the probe isn't wear, so it puts no tube at risk.
3. No tube is said to wait on one reading, or on readings that are too close or too old. A tube with one reading is never given a wear rate.
4. No tube is said to wait if steady wear, with every reading within the probe error, could leave it too thin on the day that it's judged.
5. With a probe error of 0, every loss counts whole and no tube is borderline.
6. The headline, the tube sheet and the lists agree on which tubes to plug now, and which are left over.
7. An engineer only ever approves tubes that they chose, from the list as they saw it.
8. Approving a borderline tube never takes a plug that a tube at risk needs.
9. An approval only goes when the engineer withdraws it or the tube is plugged, and a plug only when they take it back. Until then it counts against the limit, whatever happens to the readings or the probe error, and even if the tube is replaced.
10. No replaced tube is plugged or approved without the plan and the Plugs screen saying so. The plan and the overview count those tubes beside the headline, even ones with no readings. The plan links to each, and says that the engineer should take back any plug or approval that was the old tube's, as the tube's own screen does. A list on the Plugs screen that has one gets a "Replaced on" column, on paper too, which in the crew's download is the last.
11. Nothing that was read before the day that a tube was replaced affects the new tube's rate, projection, margin, standing or chart, on any screen or in any count or download. A reading on that very day is the new tube's.
12. Recording, changing or removing a replacement never loses or alters a reading.
13. A reading that's entered by hand is saved with the wall that was typed, under the date that was chosen.
14. A condenser's readings, replacements, terms, plugs and history belong to its station. A station's engineers see only that station and its condensers, and learn nothing about another's engineers.
15. Only the firm enters, corrects or removes readings or replacements, or sets a probe error. Only a station's own engineers set its terms, approve its tubes and record its plugs.
16. Every change to a condenser's readings, replacements, probe error, terms or plugs goes in its history, and nobody can rewrite that. An entry has the name and address of whoever made it, even once they've moved to another station.

## Other rules
These are the ones that neither SPEC.md nor README.md gives.

### People
- An **engineer** belongs to one station, or to none until the firm chooses one, and sees everything about its condensers.
- An engineer can list their own station's engineers, with each one's name, address, and whether they're invited, active or disabled. Someone who is disabled before accepting is shown as disabled. They can change nothing there.
- An **inspector** works for the firm. They see every station, add stations and condensers, and invite, move and disable engineers.
- An **admin** is an inspector who also invites the firm's own people and gives out roles.
- An unused invitation is withdrawn when whoever last sent it is disabled or given a lower role. Undoing that doesn't bring it back, but the address can be invited afresh. One that's too old to have a sender on record isn't withdrawn.

### Stations and condensers
- No two stations share a name, and nor do two condensers at one station.
- A condenser can only be removed while its history is empty. So one that has ever had a probe error or a replacement can't be.
- An edit to a condenser is refused if a reading, a replacement, a plug or the station's terms wouldn't fit it. Edits to its name, size and new wall aren't recorded in the history.

### Readings
- Walls are in millimeters, to three decimals. Rows and columns count from 1, up to 300.
- In every field that takes millimeters, a point or a comma is the decimal mark, whatever the browser's language. Neither separates thousands.
- The same reading sent twice is kept once, and a different one for that tube and day is refused.
- A reading is refused if it's outside the tube sheet, dated in the future or before 1950, or over a quarter thicker than a new tube.
- The form for a reading starts at today in a new tab. After that, each tab keeps each condenser's date through Back, a reload, a link and a look at another day's list. Only a link, followed on a later day than the date was last chosen or used, starts it at today again.
- A half-typed reading is never put back in the form under another date. It's quoted in a notice instead, as it also is if the date was changed since the screen opened.

### Imported sheets
- A sheet has up to 10,000 readings, and is saved whole or not at all. Its entry in the history gives only their number.
- It has one column each for the row, the column and the wall, and at most one for the date, which is written as 2026-10-31. "Thickness" means the wall too.
- A sheet with a "date" column may have any others, which are ignored. One without is refused for any other column that isn't for notes, if that has a name or anything in it. The refusal names the column.
- A sheet is refused whole if its "unit" or "condenser" column has two values. Case and surrounding spaces don't count, in the heading or the values, and nor do blank cells. The refusal names the column, and says to import one condenser at a time.
- A sheet is refused if a quoted cell of several lines seems to have a row and a column in it, as happens between two ditto marks.

### Replaced tubes
- Any tube in the condenser can be recorded as replaced, even if it has never been read. The day can't be in the future or before 1950.
- A tube has at most one such day, so a second replacement overwrites the first. The history then gives the earlier day too.
- With no reading since that day, it's like a tube that has never been read.
- The earlier readings stay on the Readings screen, and the firm can still enter, correct and remove them. The tube's screen gives the day, and lists them marked as the old tube's, to the station too.

### Wear
- Each loss is measured from an earlier reading to the day of the latest. The wall of a new tube never counts as a reading.
- Walls don't grow back. So a projection starts from the thinnest reading, on the day of the latest, and a rate is never below zero. The loss since a reading is down to the thinnest if that came later, and otherwise down to the latest. Walls of 1.1, 0.75 and 1.1 mm, a year apart, give 0.175 mm a year.
- A rate that rests on under 30 days is kept, however alarming, and is marked as rough.
- A wall of exactly the minimum is thick enough, whether it's read, projected, or projected less its margin.
- Tubes that are already too thin rank first, thinnest first. The rest rank by the day that they become too thin, then by their wall at the shutdown, then by row and column.
- The plan lists the tubes to read again, thinnest first, and it and the overview count them. The reasons, in order, are "One reading", "Readings too close" and "Last read too long ago".

### The probe's error
- Each condenser has one probe error, which applies to all of its readings, old or new. It's from 0 to 0.200 mm, to three decimals, and 0 until it's set. It's shown beside the terms, even before there are any.
- A tube's screen gives each loss that was put down to the probe.
- A tube whose first and latest readings are at least 90 days apart has a margin of error × (1 + 2 × ahead ÷ span), rounded up to 0.001 mm. The span is the days between those readings. Ahead is the days from the latest to the day that it's judged on, and never below zero. Other tubes have none, and nor has any until there are terms.
- Unless the error is 0, the margin is beside the projected wall in the tables, the downloads and the tube's screen. The tube's chart draws it down from the projected wall.
- The margin never changes which tubes are at risk, their ranking, or which must be read again.
- The plan lists borderline tubes after those left over, with the one that could be thinnest first. The plan, the overview and the preview of other terms count them, if there are any.

### Terms and plugs
- Each condenser has its own terms. A shutdown can be set from today to ten years ahead, and days change at midnight UTC.
- The minimum has to be below a new tube's wall. The limit can't be more than the condenser's tubes, or fewer than those that are plugged or approved.
- Spare plugs are the limit, less the tubes that are plugged or approved, less the other tubes at risk, and never below zero. Borderline tubes can only be ticked while a plug is spare, and none is offered or ticked unasked. An approval of too many is refused whole, and says how many are spare.
- A tube that comes to be at risk after a borderline one was approved may be left over, until the engineer withdraws that approval.
- For rule 7, the plan's lists count as one, with their margins. After someone else changes any of them, the next click on any Approve button approves nothing, and the page says so. The click after that works.
- A ticked tube loses its tick if it leaves its list, or that list can no longer be ticked. The page then says at once that the list has changed.
- Any tube can be recorded as plugged, such as one that leaked, if it fits the limit.
- The crew's download has just the approved tubes.
