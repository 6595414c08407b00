# Notes From Up the Trail

A board for one long trail. Rangers list its springs by mile, and hikers post dated reports of water, fallen trees and closures. A hiker enters their mile, direction and daily distance. They get the coming days' notes in walking order, and a drawing of the gaps between dependable springs, with the longest marked. NOTES.md has the rules, and the questions that the brief leaves open.

## Starting it

    ADMIN_EMAIL=you@example.com ADMIN_PASSWORD=… stet run --watch

Open http://127.0.0.1:8081 and sign in. Describe the trail, paste in its springs, and invite rangers from People. Hikers join by themselves, with a mailed code, which `stet run` prints. Any admin can demote or disable another. You need Node 22.15 or later, and the tests also need Chromium and Python.

    stet prove --thorough && stet test --thorough --scripts    # before a change lands
    stet accept                                                # after a saved type changes

## What's proved

For every mutation, including any that's added later (src/state.stet):
- Only its writer or a ranger can withdraw a report. Nothing else about a report ever changes, and it stays withdrawn.
- Nobody can post in someone else's name, get a ranger's badge without being one, or report a day that hasn't come. Working out the trail's date is only tested.
- Only a ranger can change the trail or its springs.
- Nobody can change someone else's position.

For the functions that work out the answers:
- Given a spring's reports, it's flowing just when the latest day's are fresh and all say so. With no fresh report, it's unknown (src/water.stet).
- Given the springs' statuses, a dry stretch ends only at a flowing spring, at the hiker, or at the end of the trail. No waterless ground that the hiker starts across in the coming days is longer than the longest stretch (src/stretches.stet).
- Given some notes, those within the coming days' reach come out once each, nearest first. The distance between two places is the same in either direction (share/walks.stet).

The compiler also checks that only one function can look inside a saved position, and it's proved to give a user only their own. Miles have a type that holds only whole tenths.

## What's only tested
- Finding the reports and springs to give those functions, which includes leaving out the withdrawn and the unlisted, and turning their answers into days and named stretches.
- That the whole trail has the same stretches from either end.
- That no reply to anyone else gives away a hiker's position, that a hiker isn't sent another's email address, and that a visitor can't read the board. Whoever runs the server can read its disk.
- All that the page shows, including the drawing, which is measured in a browser.
- Lost replies, crashes, screens that are out of date, and people acting at once.
- A 9,999.9-mile trail with 1,000 springs, on the built server (test/long_trail.py).

Every change is also checked, as it's made, for a spring or a report beyond the trail's end.

## Finding your way
- src/state.stet has the saved data and its rules, and src/access.stet says who may see and do what.
- src/outlook.stet builds the first screen, from the springs' `conditions`, the hiker's `itinerary`, their water `carries`, and the `strips` that are drawn.
- site/src/ is the page, which starts in app.stet, and share/ has what both sides use.

The page uses Stet's look, data table, dialogs, tabs, menus, comboboxes, toasts and tooltips. The drawing is our own, since Stet has no chart. It scrolls sideways and doesn't use extra/zoomable, which would enlarge the dots and labels along with the miles.

## Putting it online
Stet's pages are experimental.

For a hosting service, run `stet release --verify --target x86_64-linux-gnu` and then `stet deploy docker`, which adds a Dockerfile and out/backup. Ship everything in out/, and give it these settings. `stet doc DEPLOY BACKUPS` has the rest.
- HOST=0.0.0.0 serves other machines, and PORT is 8080 by default. HOSTS lists the names that people call it by, separated by commas, such as notes.example.com or a router's nas.lan or nas.fritz.box. The server refuses any other, apart from an address or a local name such as localhost.
- STET_BEHIND_PROXY=https says that a proxy in front of it handles TLS. With no proxy, as on a local network, set it to `none`. Passwords and cookies then travel unencrypted.
- DATA is the folder that it saves in, which has to be on a disk that lasts. After the first start, set DATA_THERE=1, so that it won't start empty if that disk is missing. Back it up with `out/backup --from FOLDER --to NEW_FOLDER`, and never with cp.
- ADMIN_EMAIL and ADMIN_PASSWORD add an admin. Use an address that's yours, since its mail can reset the password. If no admin can sign in, a new address adds another.
- SMTP is the mail relay's HOST:PORT, and SMTP_LOGIN is user:password@HOST if it needs a login. MAIL_FROM is the sender's address, and SITE_URL is where a mail's links lead.
