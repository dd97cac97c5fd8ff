# Plug Now or Wait

An inspection firm's portal for power stations. The firm enters wall thickness readings for a condenser's suspect tubes, by hand or from a spreadsheet. The station's engineer sets the next shutdown, the minimum wall and the most tubes that may be plugged. The portal projects each tube's wear, draws the tube sheet, and offers a ranked list to approve. If the limit leaves risky tubes over, it lists them, and says what limit or what earlier shutdown would cover them. It also lists the tubes that have to be read again before they can wait. If the firm gives its probe's error, the portal allows for that, and lists the borderline tubes that any spare plugs could go to. Once the firm records that a tube was replaced, the new tube is judged by its own readings alone.

NOTES.md has the rules, and how wear is projected.

## Trying it

    ADMIN_EMAIL=you@example.com ADMIN_PASSWORD=a-long-password stet run --watch

1. Sign in at http://127.0.0.1:8081, and add a station. Give it a condenser of 36 rows and 60 columns, with a 1.245 mm wall.
2. Under Readings, import sample/readings.csv, whose readings are made up. Press "Set probe error", and give 0.020 mm.
3. Under People, invite an engineer to that station. `stet run` prints the mail, so open its link in a private window.
4. As the engineer, set a shutdown on October 1, 2028, a minimum of 0.7 mm and a limit of 12. That puts 16 tubes at risk, and makes 7 borderline.
5. Raise the limit to 20, which leaves 4 spare plugs for the borderline tubes that you tick.
6. As the firm, click a tube on the sheet, and press "Record a replacement". Its earlier readings are then marked as the old tube's.

Admins can demote or disable each other. `stet test --scripts` runs the tests, and `stet prove` the proofs. The tests and `--watch` need Node 22.15 or later.

## Limits
- The margin assumes steady wear, and that no reading is off by more than the probe error. A tube whose wear speeds up can become too thin though it was said to wait.
- A larger error isn't always more cautious. A real loss of up to twice the error, in under 90 days, is put down to the probe too, which can take a tube off the lists of those at risk.
- A replacement is taken on trust. One that's recorded for the wrong tube, or too late, hides readings that should count, and can take a tube off the lists.
- A replaced tube that hasn't been read since isn't on the tube sheet or under Tubes, unless it has a plug or an approval. Its old readings link to it, under Readings. Nothing links to a tube that has no readings at all and no plug, so open it by its address, /condensers/ID/tubes/ROW/COLUMN.
- A sheet with no "date" column may only have the row, the column, the wall, and notes that are headed "note", "notes", "comment" or "comments", in any case. Notes are never read, even if they're dates.
- In a sheet that's separated by commas, write walls with a point. A line is refused if its wall is only digits, and so is the next cell, in a column that's ignored. That can't catch a decimal comma just before the row or the column, so `0,85,1,1` under `wall,row,column,note` is a wall of 0 mm in row 85.
- The firm is trusted with accounts. It chooses a station's engineers and their names, and could make one of its own people an engineer. The station can see that, by the addresses in its history and its list of engineers, but can't prevent it. The list only has today's engineers, and nothing records who has looked at a station's condensers.
- An account's changes aren't capped, and the history is kept for good, in memory. An engineer who records and takes back thousands of plugs over and over could fill the server that all the stations share.

## What's proved
These rest on Stet's store and sign-in working as their authors say. They're about calls that return, so none says that the server can't panic or run out of memory. Where a tube is judged, its readings are those from the day that it was replaced, if it was.

| Proved | Where | Where the proof stops, and tests take over |
|-|-|-|
| Plugged and approved tubes together never exceed the saved limit | src/plan.stet | |
| A tube's rate is the fastest loss since any earlier reading, where one of at most twice the probe error, in under 90 days, counts as zero. Its yearly rate, its projected wall and the day that it becomes too thin follow from that rate, and agree with whether it's said to be at risk | share/wear.stet | Marking a rate as rough, and which losses a tube's screen says were put down to the probe |
| A tube is only said to last if it has two readings or more, none below the minimum, and stays at or above it on the line from each earlier reading through the latest. A thicker reading doesn't excuse the loss down to its thinnest. Neither applies to a loss that counts as zero. A tube with one reading gets no rate, projected wall or date | share/wear.stet, src/report_proofs.stet | |
| Once there are terms, a tube that has been read and isn't at risk, plugged or approved can wait or is borderline if two of its readings are at least 90 days apart, and one is at most 2,190 days before both the shutdown and today. Otherwise it's "Read again", with the first reason that applies. A tube that's too thin, or projected to be, is listed until it's approved or plugged, however weak its readings are | share/wear.stet, src/report_proofs.stet | The plan's list of tubes to read again, and its order |
| A tube's margin follows the formula in NOTES.md. A tube that would otherwise wait is borderline just if its projected wall, less its margin, is below the minimum. With an error of 0, none is | share/wear.stet, src/report_proofs.stet | |
| No tube is said to wait if a wall that wears steadily, and is within the probe error of each of its readings, would be too thin on the day that it's judged | share/wear.stet, src/report_proofs.stet | |
| In the report that the server sends, the two lists have just the tubes that the saved readings and probe error put at risk and that have no plug or approval, each once and most urgent first. Those offered fit the limit, and a tube is only left over once they fill it. A third list has just the borderline tubes that have no plug or approval, by projected wall less margin, and then by row and column | src/ranking.stet, src/reports.stet | That the overview, the preview of other terms and a tube's own screen use the right report |
| Once there are terms, each tube's standing on the tube sheet agrees with those lists and with the saved plugs. So do the counts of tubes to plug now, left over, borderline, approved and plugged | src/report_proofs.stet | The count of tubes to read again, and all that the page draws or says |
| In that report, nothing that was read before a tube was replaced affects its rate, projection, margin or standing. A tube's own query gives every reading on record, split at that day | src/reports.stet, src/access.stet | The preview of other terms, the losses that are put down to the probe, and what the chart, the marks and the downloads show |
| A replacement is recorded, changed or removed as asked, and the condenser's other replacements, its readings and its plugs stay as they were. Any mutation that changes one was sent by the firm, changes no reading, and adds the tube and the date to the history | src/replacements.stet, src/state.stet | That a fair date is accepted, and which dates and positions are refused |
| An approval adds just the chosen tubes to the condenser's plan. They're all at risk or borderline, the shutdown hasn't passed, and the list's fingerprint is the one that was sent. Such an approval isn't refused if its tubes are all at risk and fit the limit, or are all borderline and fit the spare plugs | src/planning.stet | That a changed list has another fingerprint, that the page sends the one that it showed, and that a fair mix of both kinds is accepted |
| Just after an approval that has a borderline tube, the limit still has a plug for every tube at risk | src/planning.stet | The number of spare plugs that's shown, on the list and in a refusal |
| Setting the probe error saves what was typed, and editing the condenser's design leaves it alone. No mutation changes it unless the firm sent it, and adds the new figure to the history | src/condensers.stet, src/state.stet | That a fair figure is accepted, and which are refused |
| Setting the terms, and marking, recording, withdrawing or taking back plugs, do just what was asked to the condenser's plan | src/planning.stet, src/plugs.stet | That a fair request is accepted, and which terms and positions are refused |
| No mutation changes terms or plugs except as its entry in the history says. So an approval only goes by being withdrawn or plugged, and a plug by being taken back | src/state.stet, src/plan_changes.stet | |
| A reading is entered, corrected or removed as asked, and the condenser's others stay as they were. An import loses none that were on record | src/readings.stet | Which readings are refused, reading a spreadsheet, and that all of it is saved |
| An edit to a condenser leaves its readings, replacements and plugs inside it, its minimum below a new tube's wall and its limit within its tubes | src/condensers.stet | |
| No mutation lets anyone but the firm change readings, or anyone but a station's own engineers change its terms and plugs | src/state.stet | Giving out roles and stations. The firm does that, so it could make one of its own people an engineer |
| Each such change adds to the condenser's history, under the account that made it, and nothing rewrites that. An entry gives the very readings that were entered, corrected or removed | src/state.stet, src/readings.stet | The name and address that are shown for an account, and the count in an import's entry |
| A condenser's readings, replacements, plan and history are filed under its station. A station's rows can only be opened through one function, which admits just the firm and that station's engineers | src/state.stet, src/access.stet, src/main.stet | |
| The accounts that are picked for an engineer's list are just those of their own station, and none if they have no station | src/access.stet | The names, addresses and statuses that are shown for them, and that no other reply gives away another station's engineers |
| A query or a mutation about another station's condenser gets the same refusal as for one that doesn't exist. That condenser's terms and plugs make no difference to a query about your own | src/privacy.stet, for the exports that it lists | That the overview gives nothing away, and that no count depends on another station's readings, replacements, history or condensers. Nothing checks how long a reply takes |

Four more things are checked at run time:
- Only the firm can set someone else's name. That's checked at each change.
- Only the firm records an invitation, and only under its sender's account. That's checked at each change.
- A tube's saved readings are in order, with at most one a day. That's checked as they're saved.
- A new release doesn't start if the rows that it finds are filed under the wrong station.

Everything else is only tested, including accounts and the page. Generated readings and errors are compared with a plain model of the report, and generated approvals, plugs, errors, replacements and crashes with one of the plan. A condenser with generated replacements is compared with a twin that never had the old readings. Generated invitations and changes of rights are compared with a model of which links work. Generated sheets have to be read whole or not at all, within the limits above. test/largest.py ranks 10,000 suspect tubes in the built server, and approves, plugs and removes 90,000 at once. It also lists and approves 90,000 borderline tubes, and replaces 300 of them.

## Finding your way
- share/ has what both sides use, including the sums for wear.
- src/ is the server. Start with state.stet for what's saved, and access.stet for who may do what. report_proofs.stet and privacy.stet are only proofs.
- site/src/ is the page, with a file for each screen.

The page uses Stet's look, data tables, zoomable frame, dialogs, menus, toasts, tooltips and uploads. It leaves three parts that might have fitted:
- **Tabs,** since each of a condenser's screens has its own address and queries, so they're links.
- **The data table's grid,** since each correction to a reading is one deliberate entry in the history, and not a paste over many cells.
- **The combobox,** since a firm's stations fit in a plain select.

The charts are drawn here, as Stet has no part for them.

## Putting it online
Stet's pages are experimental. Run `stet accept` after changing a saved type.

For a hosting service, run `stet release --verify --target x86_64-linux-gnu` and then `stet deploy docker`, which adds a Dockerfile and out/backup. Ship everything in out/, and give it these settings. `stet doc DEPLOY BACKUPS` has the rest.
- HOST=0.0.0.0 serves other machines, and PORT is 8080 by default. HOSTS lists the names that people call it by, separated by commas, such as notes.example.com or a router's nas.lan or nas.fritz.box. The server refuses any other, apart from an address or a local name such as localhost.
- STET_BEHIND_PROXY=https says that a proxy in front of it handles TLS. With no proxy, as on a local network, set it to `none`. Passwords and cookies then travel unencrypted.
- DATA is the folder that it saves in, which has to be on a disk that lasts. After the first start, set DATA_THERE=1, so that it won't start empty if that disk is missing. Back it up with `out/backup --from FOLDER --to NEW_FOLDER`, and never with cp.
- ADMIN_EMAIL and ADMIN_PASSWORD add an admin. Use an address that's yours, since its mail can reset the password. If no admin can sign in, a new address adds another.
- SMTP is the mail relay's HOST:PORT, and SMTP_LOGIN is user:password@HOST if it needs a login. MAIL_FROM is the sender's address, and SITE_URL is where a mail's links lead.
