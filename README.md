# Notes From Up the Trail

A board for one long trail. Rangers list its springs by mile, and hikers post dated reports of water, fallen trees and closures, and say whether a tree or a closure is still there. A writer can correct a report's mile. A hiker enters their mile, direction and daily distance. They get the coming days' notes in walking order, and a drawing of the gaps between dependable springs, with the longest marked. NOTES.md has the rules.

## Starting it

    ADMIN_EMAIL=you@example.com ADMIN_PASSWORD=… stet run --watch

Open http://127.0.0.1:8081 and sign in. Describe the trail, paste in its springs, and invite rangers from People. Hikers join by themselves, with a mailed code, which `stet run` prints. Any admin can demote or disable another. You need Node 22.15 or later, and the tests also need Chromium and Python.

In a pasted list, one line is one spring, so its directions can't run over several lines. If a cell begins with a quotation mark that isn't closed on that line, as a ditto mark does, the list is refused. For directions of several lines, edit the spring afterward.

    stet prove --thorough && stet test --thorough --scripts    # before a change lands
    stet accept                                                # after a saved type changes

## Known limits
- No nearby tree is offered for a mile that's typed with a comma or in full-width digits.
- Printing cuts off a drawing that's wider than the paper.
- On a phone, a flowing spring's dot can hide a short closure beside it.
- A name in Hebrew pulls a report's age apart.
- If a ranger renames a spring while a hiker is typing on its page, she's warned that her text may be lost, though her report is waiting at the top.

## What's proved

For every change that the server saves, including any kind that's added later (src/state.stet):
- Only its writer or a ranger can withdraw a report. It then stays withdrawn. Nothing else about a report ever changes, except that a correction marks the one that it replaces.
- Only its writer can correct a report, and only a standing one of a tree, a closure or a tip that isn't a follow-up. The same change withdraws it and adds one of the same kind, with the same day seen and remark.
- Nobody can post from someone else's account, get a ranger's badge without being one, or report a day that hasn't come. But anyone can join under someone else's name.
- Only a ranger can change the trail or its springs, and nobody can change someone else's position.
- No change puts a listed spring, or a standing report of a fallen tree, a closure or a tip, beyond the trail's end. An unlisted spring and its reports can be.

For a hiker's outlook, which is what the server sends for Ahead (src/outlook.stet):
- Once there's a trail, a hiker who has saved a position is never refused an outlook, and it's for that position, or for the trail's end if that now comes first.
- **Springs.** Each listed spring is judged by its standing reports, and shown with the one that decided it. That report is from the last day that the spring was seen, and is dry if any from that day is. If it isn't fresh, or there's none, the spring is unknown. A spring is marked as in a closure just when an uncleared one covers its mile. The same goes for the list of springs and each spring's page (src/conditions.stet).
- **Notes.** Each listed spring and each uncleared tree or closure within the coming days comes once, however stale, on the day that the hiker meets it, nearest first, with the right distance. So does each tip, and each cleared tree or closure, until that report is stale. No other note comes on those days (src/itinerary.stet).
- **Closed days.** Each day that walks any of an uncleared closure has its note or lists it as still closed. A day after the first lists just the uncleared closures that the hiker has reached by its start, and that go on past there.
- **Dry stretches.** The first begins at the hiker, and each of the rest where the one before it ends. Each runs to the next spring that's flowing and in no closure, or to the trail's end, and has the right length and names. They're just those that the hiker starts in the coming days. One is marked: the longest, or the first of any that tie. The whole trail's stretches keep the same rules (share/carries.stet).
- No stretch ends at a spring unless it's listed, no uncleared closure covers it, and a fresh, standing report says that it's flowing. That goes for the whole trail too. The water that ends a hiker's stretch has a note, even if it's past the coming days.
- **The drawing** is given all of the coming days' trail, with each spring and each uncleared closure on it, and no cleared one (src/strips.stet).

Of a tree or a closure, in a note, its own page or the list (src/rulings.stet and src/obstacles.stet):
- It's shown with a report that decides it by the rules in NOTES.md, and is cleared or reported open just when they say so. It has its first report's remark only while that stands, and isn't shown once no "Still there" does.
- While a ranger's report or confirmation of a closure stands, every mile of it counts as closed, unless a ranger's "Cleared" from a later day stands too.
- A withdrawn report has no say in whether it lasts, which report decides it, or which miles are closed. The follow-ups of a withdrawn report still count.
- The list has each uncleared one once, from south to north, and no others.
- A tree is offered to a new report just when an uncleared one is within 0.2 miles. It's the nearest, or the southern of two.

With no signal, a screen *ages* what it last heard to a later day (share/surveys.stet and site/src/aging.stet):
- No stretch then ends at a spring unless, when the screen last heard, it was in no closure and had a report of water that's still fresh on the later day.
- Aging one report gives it the right age, and aging one spring makes it unknown if its latest report is then stale.
- The rest is only tested: that each note is aged, that no uncleared tree or closure drops out, and that the stretches are the hiker's own, with the right lengths and the longest marked.

Of what people enter, once it has reached the server:
- A report or a follow-up is refused if its writer has already saved one with the same *draft id*, which the page makes up when it's begun. Asked about a draft id, the server says yes just when the caller has saved one with it.
- Otherwise a valid report is never refused while its writer is under the day's limit. It's saved as it was sent, changes no other, and is shown with its writer's name and its spring's (src/reports.stet).
- Nor is a valid follow-up refused while its tree or closure is on the board and its writer is under that limit. It's always refused once no "Still there" stands. It's saved as it was sent, at the same place, and changes no other report.
- A correction is accepted just when NOTES.md says so (src/corrections.stet). The report then stands at the miles that were sent, with the same writer, day seen and remark, and the old one is withdrawn. No other report changes, so its follow-ups stay at the old place. If it's refused or the mile is the same, no report changes at all.
- A writer can't reopen a closure by correcting it, if someone else has confirmed it as a ranger and no ranger's "Cleared" of it stands. All of its old miles stay closed.
- A position, the trail, or a spring that's added or edited by itself, is saved as it was sent, if it's accepted.

In either direction (share/walks.stet and share/stretches.stet):
- The distance between two places is the same. Miles have a type that holds only whole tenths.
- Any two hikers get the same ends for a stretch, over the ground that's ahead of them both. One who crosses a stretch from a spring and turns round has the same stretch ahead.

Of withdrawing (src/reports.stet):
- A report's writer or a ranger is never refused when they withdraw it. If it has already been corrected, the one at the new mile still stands.
- A withdrawn report doesn't affect a spring's status, a stretch, the notes, or how far the trail can be shortened. It's in no list of reports but its writer's own.
- Withdrawing all of one person's reports works just for a ranger. It withdraws each standing one in that ranger's name, and changes no other report.

Of a hiker's position (src/privacy.stet):
- Saving, changing or forgetting it changes no other row. It makes no difference to anyone else's reply or refusal, or to what their call saves, for the 29 calls that are listed in that file.
- That list leaves out pasting springs, withdrawing all of someone's reports, finding a writer's address, managing accounts, and any call that's added later. The compiler checks that none of those uses the functions that find or change a position.
- Only one function can look inside a position, and it gives a user just their own.

### Where the proofs stop
- Apart from aging, they cover only the server, from the call that it gets to the answer that it gives. What a form keeps and sends, and what a screen shows, are only tested.
- They trust sign-in to name the caller and their role, and the store to do as its authors say. That only an admin can make someone a ranger is only tested.
- They're about calls that return, and say nothing of a panic or of how long a reply takes.
- They take the trail's date as given. Working it out from the time zone is only tested, and so is choosing the day for a screen with no signal. The compiler checks that only site/src/last_news.stet reads the device's date.

## What's checked as it runs
A change is refused if it lets a hiker set someone else's name or post over 200 reports in a day, leaves a water report without its spring, saves a writer's draft id twice, or saves a follow-up that isn't at the place of a tree's or a closure's first report. The rules above for every change are checked then too. Rows that another release saved are checked at the start, for a missing spring, a stray follow-up or a mile beyond the trail's end.

## What's only tested
- That a valid spring, trail or position is accepted, that each line of a pasted list is one spring, that a mile with a letter in it is refused, and how a hiker's reports for the day are counted.
- That the pages of reports are in order and miss none, and that a spring's pages, or a tree's or a closure's history, have only its own.
- That the last to be posted decides between two reports that tie in every way, and so that a whole outlook is the same without its withdrawn follow-ups (src/rulings.tests, which also compares outlooks with a plain model).
- That a begun report keeps its day and its entries, and waits until it's posted or canceled, over drawn sequences of steps (src/unsent.tests).
- The "Still closed" line itself, with a signal or none (src/still_closed.tests).
- The folded line, narrowing the list, and that an unsent follow-up keeps its day and is sent once (src/obstacles.tests and src/follow_ups.tests).
- That a correction counts toward the day's limit and begins with no follow-ups, that "Mine" leaves out the old entry, and who is offered "Correct the mile" (src/corrections.tests and src/correction_form.tests).
- That each screen with no signal does age, and then says all that the server would, that an "at least" is true, and when the line about the last news shows (src/no_signal.tests and share/surveys.tests).
- That a ranger is given the right address for a writer, and the right count of their reports.
- That long names wrap (src/names.tests).
- How far a hiker's drawing goes past the coming days.
- That stale tips, a spring's earlier days and withdrawn reports cost an outlook no memory.
- That no reply from the whole server gives away a position, or what a withdrawn report said, on a board that's in use. Also that a hiker isn't sent another's email address, and that a visitor can't read the board (src/access.tests). Whoever runs the server can read its disk and its log.
- All that the page shows, including the drawing, which is measured in a browser, the warning that a report will be stale, and the day on a report's form.
- Lost replies, crashes, screens that are out of date, and people acting at once. That includes a lost request or reply for each kind of report, a follow-up and a correction, with days of no signal after it, and the server's answer about whether a correction was made (src/lost_replies.tests).
- A 9,999.9-mile trail with 1,000 springs and as many trees, each followed up and half then corrected, and 1,000 long closures, on the built server (test/long_trail.py).

## Finding your way
- src/state.stet has the saved data and its rules, and src/access.stet says who may see and do what.
- src/outlook.stet builds the first screen, from the springs' `conditions`, the hiker's `itinerary`, and a survey of the trail, from which share/surveys.stet works out their water `carries` and the strip that's drawn.
- The code calls a fallen tree or a closure an *obstacle*. src/rulings.stet says which report decides one, and src/obstacles.stet shows it and takes its follow-ups.
- src/corrections.stet corrects a mile, by withdrawing the report and posting it again in one change.
- site/src/ is the page, which starts in app.stet, and share/ has what both sides use.
- site/src/unsent.stet keeps the reports that have been begun, unsent_views.stet puts each in its form or at the top of the screen, and sending.stet finds out whether one was saved.
- With no signal, site/src/last_news.stet decides what day it is, and aging.stet brings each reply forward to that day.

The page uses Stet's look, data table, dialogs, tabs, menus, comboboxes, toasts and tooltips. It doesn't use `drafts.Autosave` for unsent reports, since such a draft outlasts a reload and opens only on its own screen, which takes a signal. The folded line is the browser's own `<details>`. The drawing is our own, since Stet has no chart. It scrolls sideways and doesn't use extra/zoomable, which would enlarge the dots and labels along with the miles.

## Putting it online
Stet's pages are experimental.

For a hosting service, run `stet release --verify --target x86_64-linux-gnu` and then `stet deploy docker`, which adds a Dockerfile and out/backup. Ship everything in out/, and give it these settings. `stet doc DEPLOY BACKUPS` has the rest.
- HOST=0.0.0.0 serves other machines, and PORT is 8080 by default. HOSTS lists the names that people call it by, separated by commas, such as notes.example.com or a router's nas.lan or nas.fritz.box. The server refuses any other, apart from an address or a local name such as localhost.
- STET_BEHIND_PROXY=https says that a proxy in front of it handles TLS. With no proxy, as on a local network, set it to `none`. Passwords and cookies then travel unencrypted.
- DATA is the folder that it saves in, which has to be on a disk that lasts. After the first start, set DATA_THERE=1, so that it won't start empty if that disk is missing. Back it up with `out/backup --from FOLDER --to NEW_FOLDER`, and never with cp.
- ADMIN_EMAIL and ADMIN_PASSWORD add an admin. Use an address that's yours, since its mail can reset the password. If no admin can sign in, a new address adds another.
- SMTP is the mail relay's HOST:PORT, and SMTP_LOGIN is user:password@HOST if it needs a login. MAIL_FROM is the sender's address, and SITE_URL is where a mail's links lead.
