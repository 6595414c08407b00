# Notes From Up the Trail

This is a notice board for one long trail, for hikers who depend on news from the people ahead of them. Rangers list the springs by mile. Hikers post dated reports of water, fallen trees and closures, and leave tips. A hiker enters her mile, her direction and her daily distance. The board then gives her the coming days' notes in the order that she'll walk past them, and draws the gaps between dependable springs, with the longest marked. NOTES.md has the full rules.

## Try it
You need Stet, and Node 22.15 or later. Run this in the project's folder. It saves the board in data/, so it starts empty the first time.

    ADMIN_EMAIL=ranger@example.com ADMIN_PASSWORD=juniper-and-granite stet run

Open http://127.0.0.1:8080, and set up the trail as its ranger.

1. Sign in with that address and password, and press "Set up the trail".
2. Enter `Juniper Crest Trail` as the name, `Border Monument` as the south end, `Granite Pass` as the north end, and `120` as the length. For the time zone, type `Los Angeles` and pick it from the list. Press "Save the trail".
3. Go to "Springs", press "Paste a list", paste these lines, and press "Add them all".

       24.2, Willow Seep
       38.0, Cold Creek
       71.3, Pipe Spring

Then use it as a hiker.

4. Press "Sign out", and then "Create an account". Enter `ann@example.com`, the name `Ann` and the password `walking-north-today`, and press "Join". The mail with her code is printed in the terminal. Enter that code, and press "Join" again.
5. Go to "Springs", open Willow Seep, choose "Flowing", and press "Post the report". Do the same for Pipe Spring.
6. Go to "Ahead". Enter `20` as your mile, `12.5` miles a day and `3` days to look ahead. Choose "North to Granite Pass", and press "Look ahead".

Ann's longest dry stretch is **47.1 mi**, from Willow Seep to Pipe Spring, which is 3.8 days at her pace. Nobody has reported Cold Creek, so it's unknown and doesn't count. Once she reports that it's flowing too, the figure falls to **33.3 mi**.

The first account is an admin's. It can invite more rangers from "People", and any admin can demote or disable another.

## Known limits
- No nearby tree is offered for a mile that's typed with a comma or in full-width digits.
- Printing cuts off a drawing that's wider than the paper.
- On a phone, a flowing spring's dot can hide a short closure beside it.
- A name in Hebrew pulls a report's age apart.
- If a ranger renames a spring while a hiker is typing on its page, she's warned that her text may be lost, though her report is waiting at the top.

## What's proved
Stet's prover has checked these for every input. They're about what the server saves and answers, and only the last is about the page.

- **Springs.** A spring is judged by its latest report that hasn't been withdrawn. It's unknown if that report is stale, or if there is none.
- **Dry stretches.** Each runs to the next spring that's judged to be flowing and is in no closure, or else to the trail's end. Each has the right length, which is the same in either direction, and the longest is the one that's marked.
- **Notes.** Each listed spring, uncleared tree or closure, and tip that isn't stale comes once if it's within the coming days, on the right day and in walking order. Every day that walks closed trail says so.
- **Trees and closures.** Each is shown with a report that decides it by the rules in NOTES.md. A hiker can't clear a closure while a ranger's report or confirmation of it stands.
- **Posting.** A valid report is saved as it was sent, unless its writer has reached the day's limit or is sending one again that was already saved. Nobody can post from someone else's account, or for a day that hasn't come.
- **Withdrawing and correcting.** Only its writer or a ranger can withdraw a report, and it then has no say in any spring, note or stretch. Only its writer can correct its mile, which never makes it fresher. A report is never reworded, redated or erased.
- **The trail.** Only a ranger can change the trail or its springs.
- **Positions.** Nobody can change someone else's position. It also makes no difference to what anyone else is told or saves, in the 29 calls that src/privacy.stet lists. The compiler checks that no other call can look a position up.
- **With no signal.** On whatever later day a screen takes it to be, no stretch ends at a spring whose last known report is stale by then, or that was last known to be in a closure.

The proofs trust sign-in to name the caller and their role, and trust the store to keep what it's given. They take the trail's date as given, and say nothing of a call that panics or is slow.

## What's only tested
- Everything that a screen shows or a form sends is only tested. That includes the drawing, the reports that wait for a signal, and the rest of what a screen does without one, such as deciding what day it is.
- So is what happens after a lost reply or a crash, and when people act at once.
- So are joining, signing in and giving out roles, and that visitors can't read the board and hikers can't see each other's addresses. Whoever runs the server can read its disk and its log.
- So are reading a pasted list, working out the date from the time zone, the order of the lists of reports, and which of two reports decides when they tie in every way.
- The limit of 200 reports a day is checked on every change as it runs, and the counting behind it is tested.
- Speed and size are tested on a 9,999.9-mile trail with 1,000 springs, 1,000 trees and 1,000 closures.

## Working on it
AGENTS.md has what to know before you change it. The tests also need Chromium and Python.

    stet prove --thorough && stet test --thorough --scripts    # before a change lands
    stet accept                                                # after a saved type changes

- The server is in src/. state.stet has the saved data and its rules, and access.stet says who may see and do what.
- src/outlook.stet builds the first screen, from the springs' `conditions`, the hiker's `itinerary`, and a survey of the trail. From that survey, share/surveys.stet works out the dry stretches, which the code calls *carries*.
- The code calls a fallen tree or a closure an *obstacle*. src/rulings.stet says which report decides one, and src/obstacles.stet shows it and takes its follow-ups.
- A function's claims are at its top. The lemmas for the outlook and the itinerary are in src/proofs/.
- The page is in site/src/, and starts in app.stet. share/ has what both sides use.
- A report's form is report_forms.stet. Its entries go from report_fields.stet into unsent.stet, where they wait. posting.stet posts them through sending.stet, which finds out whether they were saved.
- With no signal, last_news.stet decides what day it is, and aging.stet brings each reply forward to that day.

The page uses Stet's look, data table, dialogs, tabs, menus, comboboxes, toasts and tooltips. It doesn't use `drafts.Autosave` for unsent reports, since such a draft outlasts a reload and opens only on its own screen, which takes a signal. The folded line is the browser's own `<details>`. The drawing is our own, since Stet has no chart. It scrolls sideways and doesn't use extra/zoomable, which would enlarge the dots and labels along with the miles.

## Putting it online
Stet's pages are experimental.

For a hosting service, run `stet release --verify --target x86_64-linux-gnu` and then `stet deploy docker`, which adds a Dockerfile and out/backup. Ship everything in out/, and give it these settings. `stet doc DEPLOY BACKUPS` has the rest.
- HOST=0.0.0.0 serves other machines, and PORT is 8080 by default. HOSTS lists the names that people call it by, separated by commas, such as notes.example.com or a router's nas.lan or nas.fritz.box. The server refuses any other, apart from an address or a local name such as localhost.
- STET_BEHIND_PROXY=https says that a proxy in front of it handles TLS. With no proxy, as on a local network, set it to `none`. Passwords and cookies then travel unencrypted.
- DATA is the folder that it saves in, which has to be on a disk that lasts. After the first start, set DATA_THERE=1, so that it won't start empty if that disk is missing. Back it up with `out/backup --from FOLDER --to NEW_FOLDER`, and never with cp.
- ADMIN_EMAIL and ADMIN_PASSWORD add an admin. Use an address that's yours, since its mail can reset the password. If no admin can sign in, a new address adds another.
- SMTP is the mail relay's HOST:PORT, and SMTP_LOGIN is user:password@HOST if it needs a login. MAIL_FROM is the sender's address, and SITE_URL is where a mail's links lead.
