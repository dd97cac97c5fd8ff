# Plug Now or Wait

A power station's condenser cools steam through many thin tubes, whose walls wear away. A worn tube can be plugged, but each plug costs some capacity. This portal shows a station which tubes will be too thin before its next shutdown, and how many of them it can afford to plug.

An inspection firm runs the portal, and invites everyone who uses it. The firm's inspectors enter wall thickness readings. A station's engineer sets the *terms*, which are the next shutdown, the minimum wall and the most tubes that may be plugged. The portal then ranks the tubes at risk, and the engineer approves those to plug.

## Trying it
With Stet installed, start the portal from this folder:

    ADMIN_EMAIL=you@example.com ADMIN_PASSWORD=a-long-password stet run

1. Open http://127.0.0.1:8080, and sign in with that address and password.
2. Press "Add a station", and name it Northfleet. Press "Add a condenser", and give it the name Unit 1, 36 rows, 60 columns and a wall of 1.245 mm.
3. Under Readings, press "Import a sheet", and import sample/readings.csv, whose 297 readings are made up. Press "Set probe error", and enter 0.020 mm, which is the most that a reading may be off.
4. Under People, invite an engineer to Northfleet. No mail is sent, but `stet run` prints it. Open its link in a private window, choose a password and sign in.
5. As the engineer, open Unit 1 and press "Set shutdown and limits". Enter a shutdown on October 1, 2028, a minimum of 0.7 mm and a limit of 12. The plan then says:

   > Plug 12 tubes now. That leaves 4 at risk, over the limit.

6. Press "Approve 12 tubes". They're now under Plugs, where you can print or download them for the crew.

`stet test --scripts` runs the tests, and `stet prove` checks the proofs. While you work on the page, `stet run --watch` shows each change at http://127.0.0.1:8081. That and the tests need Node 22.15 or later.

## Reading the plan
A tube is *at risk* if its wall is below the minimum already, or is projected to be on the day of the shutdown. Each tube that has been read has one of these standings, once there are terms.

| Standing | What it means |
|-|-|
| Plug now | It's at risk, and the limit has room for it. |
| Left over | It's at risk, but more urgent tubes fill the limit. The plan says what limit or what earlier shutdown would cover it. |
| Borderline | It's projected to last, but by less than its *margin*, which is the wear that the probe's error could hide. It may have a plug that no tube at risk needs. |
| Read again | It isn't known to be at risk, but its readings are too few, too close or too old to let it wait. |
| Can wait | It's projected to last, even allowing for its margin. |
| Approved or Plugged | The engineer has approved it, or recorded its plug. It counts against the limit. |

When a tube is replaced, the firm records the day on that tube's screen, and the new tube is judged by its own readings alone. NOTES.md has the finer rules, including how wear is projected.

## Limits
- The margin assumes steady wear, and that no reading is off by more than the probe error. A tube whose wear speeds up can become too thin though it was said to wait.
- A larger error isn't always more cautious. A real loss of up to twice the error, in under 90 days, is put down to the probe too, which can take a tube off the lists of those at risk.
- A replacement is taken on trust. One that's recorded for the wrong tube, or too late, hides readings that should count, and can take a tube off the lists.
- The portal can't know whether a plug or an approval was meant for the old tube or the new one. So it warns of every replaced tube that has either, whatever their dates. A new tube that was rightly plugged is warned of for as long as it has both.
- A replaced tube that hasn't been read since isn't on the tube sheet or under Tubes, unless it has a plug or an approval. Its old readings link to it, under Readings. Nothing links to a tube that has no readings at all and no plug, so open it by its address, /condensers/ID/tubes/ROW/COLUMN.
- A sheet with no "date" column may only have the row, the column, the wall, and notes that are headed "note", "notes", "comment" or "comments", in any case. Notes are never read, even if they're dates.
- A sheet for several condensers is only noticed if a column that's headed "unit" or "condenser" has two different values. Under any other heading, such as "Unit no.", they're all saved to the condenser that's open. So is a sheet that names just one condenser, even if that's another.
- In a sheet that's separated by commas, write walls with a point. A line is refused if its wall is only digits, and so is the next cell, in a column that's ignored. That can't catch a decimal comma just before the row or the column, so `0,85,1,1` under `wall,row,column,note` is a wall of 0 mm in row 85.
- The firm is trusted with accounts. It chooses a station's engineers and their names, and could make one of its own people an engineer. The station can't prevent that, and may not notice it. Its history and its list of engineers show each account's address, but the firm can invite an address that looks the same as a real engineer's, such as one with a Cyrillic letter, or one at examp1e.com. The list only has today's engineers, and nothing records who has looked at a station's condensers.
- Admins can demote or disable each other.
- An account's changes aren't capped, and the history is kept for good, in memory. An engineer who records and takes back thousands of plugs over and over could fill the server that all the stations share.

## What's proved, and what's only tested
The proofs are about what the server saves and answers. They rest on Stet's store and sign-in working as their authors say, and none says that the server can't panic or run out of memory.

Anything that isn't listed below is only tested. That includes accounts and invitations, and all that the page shows, sends, prints or downloads. It also includes which requests are accepted and which are refused, unless a rule below says so. The tests use the real page and server, compare them with plain models on generated inputs, and run a condenser of 90,000 tubes through the built program.

### A tube's wear
These claims are in share/wear.stet and src/report_proofs.stet. A tube is judged on the day of the shutdown, or today if that has passed. If it was replaced, only its readings from that day on count.
- Its rate is the fastest loss since any earlier reading. A loss of at most twice the probe error, in under 90 days, is put down to the probe and counts as zero.
- Its wear a year, its projected wall and the day that it becomes too thin follow from that rate, and agree with whether it's at risk.
- A tube with one reading gets none of those figures, and is never said to wait.
- A tube that was read below the minimum is at risk, whatever the probe error.
- No tube waits if the line from an earlier reading through its latest would leave it too thin. Nor does a thicker reading excuse the loss down to its thinnest. The exception to both is a loss that's put down to the probe.
- No tube waits if steady wear, within the probe error of every reading, could leave it too thin.
- To wait or be borderline, a tube needs two readings at least 90 days apart, and one at most 2,190 days before it's judged. If its readings fall short, it's "Read again", with the first reason that applies, unless it's at risk, plugged or approved.
- Its margin follows the formula in NOTES.md. A tube that would otherwise wait is borderline just if its projected wall, less its margin, is below the minimum. With an error of 0, none is.

Marking a rate as rough is only tested, and so is the list of losses that were put down to the probe.

### The plan's lists
These claims are in src/ranking.stet, src/reports.stet and src/report_proofs.stet. They apply once the station has set its terms.
- The tubes that are offered or left over are just those at risk that have no plug or approval, however weak their readings are. Each is listed once, most urgent first.
- Those offered fit the limit, and a tube is only left over once they fill it.
- The borderline list has just the borderline tubes that have no plug or approval, by projected wall less margin, and then by row and column.
- Each tube's standing agrees with those lists and with the saved plugs. So do the counts of tubes to plug now, left over, borderline, approved and plugged.

The list and the count of tubes to read again are only tested. So are the figures that the overview, the preview of other terms and a tube's own screen get.

### Approvals and plugs
These claims are in src/plan.stet, src/planning.stet, src/plugs.stet, src/saved_plan.stet, src/plan_changes.stet and src/state.stet.
- Plugged and approved tubes together never exceed the limit.
- An approval adds just the chosen tubes. They're all at risk or borderline, the shutdown hasn't passed, and the request carries the checksum of the list as it is now.
- Such an approval from the station's engineer is accepted if its tubes are all at risk and fit the limit, or are all borderline and fit the spare plugs.
- Just after a borderline tube is approved, the limit still has a plug for every tube at risk.
- Setting the terms, and marking, recording, withdrawing or taking back plugs, do just what was asked.
- Terms and plugs only change as the history says. So an approval only goes by being withdrawn or plugged, and a plug by being taken back.

It's only tested that a changed list has another checksum, which is what stops an approval from an old list. The same goes for the page stopping the first click after a change, and for the number of spare plugs that it shows.

### Readings, replacements and condensers
These claims are in src/readings.stet, src/replacements.stet, src/condensers.stet, src/reports.stet and src/state.stet.
- A reading is entered, corrected or removed as asked, and the condenser's others stay as they were. An import loses none that were on record.
- A replacement is recorded, changed or removed as asked. The condenser's readings, plugs and other replacements stay as they were.
- On the plan, nothing that was read before a tube was replaced counts in its rate, projection, margin or standing. **But the old tube's plug or approval stays,** and keeps the new one off the ranked lists, however thin it gets, until the engineer takes that back.
- The plan and the Plugs screen are sent just the tubes that have both a replacement and a plug or an approval, each once, with its day. The plan's count is of those.
- A tube's screen is sent all of its readings, split at the day that it was replaced.
- Setting the probe error saves what was typed, and editing the condenser leaves it alone.
- An edit to a condenser leaves its readings, replacements and plugs inside it, its minimum below a new tube's wall and its limit within its tubes.

Reading a spreadsheet, and saving all of it, are only tested.

### Who may do what, and the history
These claims are in src/state.stet, src/access.stet, src/privacy.stet, src/readings.stet and src/main.stet.
- Only the firm changes readings, replacements or a probe error. Only a station's own engineers change its terms and plugs. The firm chooses those engineers, so it could choose one of its own people.
- Each such change adds to the condenser's history, under the account that made it, and nothing rewrites that.
- The entry gives the very readings that were entered, corrected or removed, a replacement's tube and date, or the new probe error.
- A condenser's readings, replacements, terms, plugs and history are filed under its station, and can only be opened for the firm or that station's engineers. That doesn't cover how many records there are, or which tubes have them.
- A request about another station's condenser gets the same refusal as for one that doesn't exist. That condenser's terms and plugs make no difference to what you can read about your own. Both hold for the requests that src/privacy.stet lists, which today is all that name a condenser.
- An engineer's list of colleagues is made from just the accounts at their own station, and from none if they have no station.

Giving out roles and stations is only tested, as are the names, addresses and statuses of accounts, and the count in an import's entry. It's also only tested that nothing else about another station gets out, as through the overview, the list of stations or a count. Nothing checks whether the time that a reply takes gives anything away.

### Checked as it runs
These four rules aren't proved, but the server checks them.
- Only the firm can set someone else's name. That's checked at each change.
- Only the firm records an invitation, and only under its sender's account. That's checked at each change.
- A tube's saved readings are in order, with at most one a day. That's checked as they're saved.
- A new release doesn't start if the rows that it finds are filed under the wrong station.

## Finding your way
- share/ has what both sides use, including the sums for wear.
- src/ is the server. Start with state.stet for what's saved, and access.stet for who may do what. report_proofs.stet and privacy.stet are only proofs.
- site/src/ is the page, with a file for each screen.
- The tests are in src/ and share/, and test/ has the scripts that run the built program.

The page uses Stet's look, data tables, zoomable frame, dialogs, menus, toasts, tooltips and uploads. It leaves three parts that might have fitted:
- **Tabs,** since each of a condenser's screens has its own address and queries, so they're links.
- **The data table's grid,** since each correction to a reading is one deliberate entry in the history, and not a paste over many cells.
- **The combobox,** since a firm's stations fit in a plain select.

The charts are drawn here, as Stet has no part for them.

## Putting it online
Stet's pages are experimental. Run `stet accept` after changing a saved type.

For a hosting service, run `stet release --verify --target x86_64-linux-gnu` and then `stet deploy docker`, which adds a Dockerfile and out/backup. Ship everything in out/, and give it these settings. `stet doc DEPLOY BACKUPS` has the rest.
- HOST=0.0.0.0 serves other machines, and PORT is 8080 by default. HOSTS lists the names that people call it by, separated by commas, such as notes.example.com or a router's nas.lan or nas.fritz.box. The server refuses any other, apart from an address or a local name such as localhost.
- STET_BEHIND_PROXY=https says that a proxy in front of it handles TLS. With no proxy, as on a local network, set it to `none`. Passwords and cookies then travel unencrypted.
- DATA is the folder that it saves in, which has to be on a disk that lasts. After the first start, set DATA_THERE=1, so that it won't start empty if that disk is missing. Back it up with `out/backup --from FOLDER --to NEW_FOLDER`, and never with cp.
- ADMIN_EMAIL and ADMIN_PASSWORD add an admin. Use an address that's yours, since its mail can reset the password. If no admin can sign in, a new address adds another.
- SMTP is the mail relay's HOST:PORT, and SMTP_LOGIN is user:password@HOST if it needs a login. MAIL_FROM is the sender's address, and SITE_URL is where a mail's links lead.
