# Plug Now or Wait

An inspection firm's portal for power stations. The firm enters wall thickness readings for a condenser's suspect tubes, by hand or from a spreadsheet. The station's engineer sets the next shutdown, the minimum wall and the most tubes that may be plugged. The portal projects each tube's wear, draws the tube sheet, and offers a ranked list to approve. If the limit leaves risky tubes over, it lists them, and says what limit or what earlier shutdown would cover them.

NOTES.md has the rules, and how wear is projected.

## Trying it

    ADMIN_EMAIL=you@example.com ADMIN_PASSWORD=a-long-password stet run --watch

1. Sign in at http://127.0.0.1:8081, and add a station. Give it a condenser of 36 rows and 60 columns, with a 1.245 mm wall.
2. Under Readings, import sample/readings.csv, whose readings are made up.
3. Under People, invite an engineer to that station. `stet run` prints the mail, so open its link in a private window.
4. As the engineer, set a shutdown in October 2028, a minimum of 0.7 mm and a limit of 12.

Admins can demote or disable each other. `stet test --scripts` runs the tests, and `stet prove` the proofs. The tests and `--watch` need Node 22.15 or later.

## What's proved
These rest on Stet's store and sign-in working as their authors say.

| Proved | Where | Only tested |
|-|-|-|
| Plugged and approved tubes together never exceed the saved limit, and tubes that fit it aren't refused for lack of room | src/plan.stet | That the tubes and terms which are saved are those that the engineer chose |
| A tube with one reading gets no wear rate. A tube is only judged to last if it has two readings or more, none below the minimum, and stays at or above it on the line from each earlier reading through the latest | share/wear.stet | The yearly rate, the projected wall and the date that are shown |
| Of the readings that the ranking is given, each tube at risk with no plug or approval is offered or left over. Those offered fit the limit, and a tube is only left over once they fill it | src/ranking.stet | Fetching the readings, the order of urgency, and each tube's standing on the screens |
| No mutation lets anyone but the firm change readings, or anyone but a station's own engineers change its terms and plugs | src/state.stet | Giving out roles |
| Each such change adds to the condenser's history, and nothing rewrites that | src/state.stet | What the entry says |
| A station's saved rows can only be opened through one function, which admits just the firm and that station's engineers | src/access.stet, src/main.stet | That it's given the real caller, and that no count or refusal tells one station about another |

Everything else is only tested, including the page, reading a spreadsheet, and refusing an approval from a list that has changed. test/largest.py runs 10,000 suspect tubes through the built server.

## Finding your way
- share/ has what both sides use, including the sums for wear.
- src/ is the server. Start with state.stet for what's saved, and access.stet for who may do what.
- site/src/ is the page, with a file for each screen.

The page uses Stet's look, data tables, zoomable frame, dialogs, menus, toasts, tooltips and uploads. It leaves three parts that might have fitted:
- **Tabs,** since each of a condenser's screens has its own address and queries, so they're links.
- **The data table's grid,** since each correction to a reading is one deliberate entry in the history, and not a paste over many cells.
- **The combobox,** since a firm's stations fit in a plain select.

The charts are drawn here, as Stet has no part for them.

## Putting it online
Stet's pages are experimental. Run `stet accept` after changing a saved type.

For a hosting service, run `stet release --verify --target x86_64-linux-gnu` and then `stet deploy docker`, which adds a Dockerfile and out/backup. Ship everything in out/, and give it these settings. `stet doc DEPLOY BACKUPS` has the rest.
- HOST=0.0.0.0 serves other machines, and PORT is 8080 by default. HOSTS lists the names that people call it by, separated by commas, such as notes.example.com or a router's nas.lan or nas.fritz.box. The server refuses any other, apart from an address or a local name such as localhost.
- STET_BEHIND_PROXY=https says that a proxy in front of it handles TLS. With no proxy, as on a local network, set it to `none`. Passwords and cookies then travel unencrypted.
- DATA is the folder that it saves in, which has to be on a disk that lasts. After the first start, set DATA_THERE=1, so that it won't start empty if that disk is missing. Back it up with `out/backup --from FOLDER --to NEW_FOLDER`, and never with cp.
- ADMIN_EMAIL and ADMIN_PASSWORD add an admin. Use an address that's yours, since its mail can reset the password. If no admin can sign in, a new address adds another.
- SMTP is the mail relay's HOST:PORT, and SMTP_LOGIN is user:password@HOST if it needs a login. MAIL_FROM is the sender's address, and SITE_URL is where a mail's links lead.
