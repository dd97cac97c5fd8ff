# Plug Now or Wait

An inspection firm's portal for power stations. The firm enters wall thickness readings for a condenser's suspect tubes, by hand or from a spreadsheet. The station's engineer sets the next shutdown, the minimum wall and the most tubes that may be plugged. The portal projects each tube's wear, draws the tube sheet, and offers a ranked list to approve. If the limit leaves risky tubes over, it lists them, and says what limit or what earlier shutdown would cover them. It also lists the tubes that have to be read again before they can wait. If the firm gives its probe's error, the portal allows for that, and lists the borderline tubes that any spare plugs could go to. Once the firm records that a tube was replaced, the new tube is judged by its own readings alone, and the station is warned if it has a plug or an approval.

NOTES.md has the rules, and how wear is projected.

## Trying it

    ADMIN_EMAIL=you@example.com ADMIN_PASSWORD=a-long-password stet run --watch

1. Sign in at http://127.0.0.1:8081, and add a station. Give it a condenser of 36 rows and 60 columns, with a 1.245 mm wall.
2. Under Readings, import sample/readings.csv, whose readings are made up. Press "Set probe error", and give 0.020 mm.
3. Under People, invite an engineer to that station. `stet run` prints the mail, so open its link in a private window.
4. As the engineer, set a shutdown on October 1, 2028, a minimum of 0.7 mm and a limit of 12. That puts 16 tubes at risk, and makes 7 borderline.
5. Raise the limit to 20, which leaves 4 spare plugs for the borderline tubes that you tick.
6. As the firm, click a tube on the sheet, and press "Record a replacement". Its earlier readings are then marked as the old tube's.

Admins can demote or disable each other. `stet test --scripts` runs the tests, and `stet prove` the proofs. The tests and `--watch` need Node 22.15 or later.

## Limits
- The margin assumes steady wear, and that no reading is off by more than the probe error. A tube whose wear speeds up can become too thin though it was said to wait.
- A larger error isn't always more cautious. A real loss of up to twice the error, in under 90 days, is put down to the probe too, which can take a tube off the lists of those at risk.
- A replacement is taken on trust. One that's recorded for the wrong tube, or too late, hides readings that should count, and can take a tube off the lists.
- The portal can't know whether a plug or an approval was meant for the old tube or the new one. So it warns of every replaced tube that has either, whatever their dates. A new tube that was rightly plugged is warned of for as long as it has both.
- A replaced tube that hasn't been read since isn't on the tube sheet or under Tubes, unless it has a plug or an approval. Its old readings link to it, under Readings. Nothing links to a tube that has no readings at all and no plug, so open it by its address, /condensers/ID/tubes/ROW/COLUMN.
- A sheet with no "date" column may only have the row, the column, the wall, and notes that are headed "note", "notes", "comment" or "comments", in any case. Notes are never read, even if they're dates.
- A sheet for several condensers is only noticed if a column that's headed "unit" or "condenser" has two different values. Under any other heading, such as "Unit no.", they're all saved to the condenser that's open. So is a sheet that names just one condenser, even if that's another.
- In a sheet that's separated by commas, write walls with a point. A line is refused if its wall is only digits, and so is the next cell, in a column that's ignored. That can't catch a decimal comma just before the row or the column, so `0,85,1,1` under `wall,row,column,note` is a wall of 0 mm in row 85.
- The firm is trusted with accounts. It chooses a station's engineers and their names, and could make one of its own people an engineer. The station can see that, by the addresses in its history and its list of engineers, but can't prevent it. The list only has today's engineers, and nothing records who has looked at a station's condensers.
- An account's changes aren't capped, and the history is kept for good, in memory. An engineer who records and takes back thousands of plugs over and over could fill the server that all the stations share.

## What's proved
The proofs are about what the server saves and answers. They rest on Stet's store and sign-in working as their authors say, and none says that the server can't panic or run out of memory. Two things are only tested throughout:
- All that the page shows, sends, prints or downloads.
- Which requests are accepted and which are refused, unless a rule below says so.

### A tube's wear
In share/wear.stet and src/report_proofs.stet. A tube is judged on the day of the shutdown, or today if that has passed. If it was replaced, only its readings from that day on count.
- Its rate is the fastest loss since any earlier reading. A loss of at most twice the probe error, in under 90 days, is put down to the probe and counts as zero.
- Its wear a year, its projected wall and the day that it becomes too thin follow from that rate, and agree with whether it's at risk.
- A tube with one reading gets none of those figures, and is never said to wait.
- A tube that was read below the minimum is at risk, whatever the probe error.
- No tube waits if the line from an earlier reading through its latest would leave it too thin. Nor does a thicker reading excuse the loss down to its thinnest. The exception to both is a loss that's put down to the probe.
- No tube waits if steady wear, within the probe error of every reading, could leave it too thin.
- To wait or be borderline, a tube needs two readings at least 90 days apart, and one at most 2,190 days before it's judged. If its readings fall short, it's "Read again", with the first reason that applies, unless it's at risk, plugged or approved.
- Its margin follows the formula in NOTES.md. A tube that would otherwise wait is borderline just if its projected wall, less its margin, is below the minimum. With an error of 0, none is.

Only tested: marking a rate as rough, and the list of losses that were put down to the probe.

### The plan's lists
In src/ranking.stet, src/reports.stet and src/report_proofs.stet. These apply once the station has set its terms.
- The tubes that are offered or left over are just those at risk that have no plug or approval, however weak their readings are. Each is listed once, most urgent first.
- Those offered fit the limit, and a tube is only left over once they fill it.
- The borderline list has just the borderline tubes that have no plug or approval, by projected wall less margin, and then by row and column.
- Each tube's standing agrees with those lists and with the saved plugs. So do the counts of tubes to plug now, left over, borderline, approved and plugged.

Only tested: the list and the count of tubes to read again, and that the overview, the preview of other terms and a tube's own screen get the right figures.

### Approvals and plugs
In src/plan.stet, src/planning.stet, src/plugs.stet, src/plan_changes.stet and src/state.stet.
- Plugged and approved tubes together never exceed the limit.
- An approval adds just the chosen tubes. They're all at risk or borderline, the shutdown hasn't passed, and the request carries the checksum of the list as it is now.
- Such an approval from the station's engineer is accepted if its tubes are all at risk and fit the limit, or are all borderline and fit the spare plugs.
- Just after a borderline tube is approved, the limit still has a plug for every tube at risk.
- Setting the terms, and marking, recording, withdrawing or taking back plugs, do just what was asked.
- Terms and plugs only change as the history says. So an approval only goes by being withdrawn or plugged, and a plug by being taken back.

Only tested: that a changed list has another checksum, which is what stops an approval from an old list, that the page stops the first click after a change, and the number of spare plugs that's shown.

### Readings, replacements and condensers
In src/readings.stet, src/replacements.stet, src/condensers.stet, src/reports.stet and src/state.stet.
- A reading is entered, corrected or removed as asked, and the condenser's others stay as they were. An import loses none that were on record.
- A replacement is recorded, changed or removed as asked. The condenser's readings, plugs and other replacements stay as they were.
- On the plan, nothing that was read before a tube was replaced counts in its rate, projection, margin or standing. **But the old tube's plug or approval stays,** and keeps the new one off the ranked lists, however thin it gets, until the engineer takes that back.
- The plan and the Plugs screen are sent just the tubes that have both a replacement and a plug or an approval, each once, with its day. The plan's count is of those.
- A tube's screen is sent all of its readings, split at the day that it was replaced.
- Setting the probe error saves what was typed, and editing the condenser leaves it alone.
- An edit to a condenser leaves its readings, replacements and plugs inside it, its minimum below a new tube's wall and its limit within its tubes.

Only tested: reading a spreadsheet, and that all of it is saved.

### Who may do what, and the history
In src/state.stet, src/access.stet, src/privacy.stet, src/readings.stet and src/main.stet.
- Only the firm changes readings, replacements or a probe error. Only a station's own engineers change its terms and plugs. The firm chooses those engineers, so it could choose one of its own people.
- Each such change adds to the condenser's history, under the account that made it, and nothing rewrites that.
- The entry gives the very readings that were entered, corrected or removed, a replacement's tube and date, or the new probe error.
- A condenser's readings, replacements, terms, plugs and history are filed under its station, and can only be opened for the firm or that station's engineers. That doesn't cover how many records there are, or which tubes have them.
- A request about another station's condenser gets the same refusal as for one that doesn't exist. That condenser's terms and plugs make no difference to what you can read about your own. Both hold for the requests that src/privacy.stet lists, which today is all that name a condenser.
- An engineer's list of colleagues is made from just the accounts at their own station, and from none if they have no station.

Only tested: giving out roles and stations, the names, addresses and statuses of accounts, and the count in an import's entry. It's also only tested that nothing else about another station gets out, as through the overview, the list of stations or a count. Nothing checks whether the time that a reply takes gives anything away.

### The rest
Four more things are checked at run time:
- Only the firm can set someone else's name. That's checked at each change.
- Only the firm records an invitation, and only under its sender's account. That's checked at each change.
- A tube's saved readings are in order, with at most one a day. That's checked as they're saved.
- A new release doesn't start if the rows that it finds are filed under the wrong station.

Everything else is only tested, including accounts and the page. Generated readings and errors are compared with a plain model of the report, and generated approvals, plugs, errors, replacements and crashes with one of the plan. A condenser with generated replacements is compared with a twin that never had the old readings. Generated invitations and changes of rights are compared with a model of which links work. Generated sheets have to be read whole or not at all, within the limits above. The page is tried with each order of three plugs, approvals and replacements, with each kind of change just before a click on Approve, with each pair of an inspector's moves around the form's date, and with millimeters in five languages. test/largest.py ranks 10,000 suspect tubes in the built server, and approves, plugs and removes 90,000 at once. It also lists and approves 90,000 borderline tubes, and replaces 300 of them while they're approved.

## Finding your way
- share/ has what both sides use, including the sums for wear.
- src/ is the server. Start with state.stet for what's saved, and access.stet for who may do what. report_proofs.stet and privacy.stet are only proofs.
- site/src/ is the page, with a file for each screen.

The page uses Stet's look, data tables, zoomable frame, dialogs, menus, toasts, tooltips and uploads. It leaves three parts that might have fitted:
- **Tabs,** since each of a condenser's screens has its own address and queries, so they're links.
- **The data table's grid,** since each correction to a reading is one deliberate entry in the history, and not a paste over many cells.
- **The combobox,** since a firm's stations fit in a plain select.

The charts are drawn here, as Stet has no part for them.

## Putting it online
Stet's pages are experimental. Run `stet accept` after changing a saved type.

For a hosting service, run `stet release --verify --target x86_64-linux-gnu` and then `stet deploy docker`, which adds a Dockerfile and out/backup. Ship everything in out/, and give it these settings. `stet doc DEPLOY BACKUPS` has the rest.
- HOST=0.0.0.0 serves other machines, and PORT is 8080 by default. HOSTS lists the names that people call it by, separated by commas, such as notes.example.com or a router's nas.lan or nas.fritz.box. The server refuses any other, apart from an address or a local name such as localhost.
- STET_BEHIND_PROXY=https says that a proxy in front of it handles TLS. With no proxy, as on a local network, set it to `none`. Passwords and cookies then travel unencrypted.
- DATA is the folder that it saves in, which has to be on a disk that lasts. After the first start, set DATA_THERE=1, so that it won't start empty if that disk is missing. Back it up with `out/backup --from FOLDER --to NEW_FOLDER`, and never with cp.
- ADMIN_EMAIL and ADMIN_PASSWORD add an admin. Use an address that's yours, since its mail can reset the password. If no admin can sign in, a new address adds another.
- SMTP is the mail relay's HOST:PORT, and SMTP_LOGIN is user:password@HOST if it needs a login. MAIL_FROM is the sender's address, and SITE_URL is where a mail's links lead.
