# Notes

## Open questions
None.

## Rules that always hold
Who may do what:
- A visitor can only join, sign in, or reset a password.
- Anyone can join, and two people can have the same name.
- A hiker can read the trail, its springs and its standing reports, post reports, and save a position.
- Only a ranger can describe the trail, or list, change or unlist a spring. A ranger can do all that a hiker can, and can invite and disable hikers.
- An admin is a ranger who also gives out roles.
- Only rangers see other people's email addresses. A ranger can find the address of any standing report's writer.

Reports:
- Nobody can post a report from someone else's account, or for a day that hasn't come.
- Only its writer or a ranger can withdraw a report.
- A ranger can withdraw all of one hiker's standing reports at once, disabled or not. Each is then as if that ranger had withdrawn it singly, and nobody else's is touched.
- A report is never reworded, redated or erased, and one that's withdrawn stays withdrawn.
- While its tab is open, a report that someone has begun is never lost without their say, and never saved twice. Two that they write separately are two, even if they're alike.
- However long after a lost reply the signal returns, a report, follow-up or correction that was saved stops waiting, with no error. One that wasn't is still there to send.
- A withdrawn report counts for nothing, and only its writer still sees it.

Correcting a mile:
- Only its writer can correct the mile of a report, and no ranger or admin can do it for them. It has to be a standing report of a fallen tree, a closure or a tip, and not a follow-up.
- A correction withdraws the report and posts it at the new place, with the same writer, day seen and remark. So it never makes a report fresher.
- It happens wholly or not at all. A lost reply or a crash never loses the warning or doubles it.
- It changes no other report. Follow-ups stay at the old place, and the corrected report begins with none.

Trees and closures:
- Anyone who is signed in can follow up a tree or a closure with "Still there" or "Cleared". A follow-up is a report about the same place, and keeps every rule for reports. Water reports and tips take none.
- A follow-up never changes or withdraws another report. Once it's withdrawn, every tree, closure and stretch is as if it had never been posted.
- The first report counts as "Still there". Of the standing reports, the one seen latest decides. On one day, one with a ranger's badge beats a hiker's, and after that "Still there" wins.
- While a closure has a standing "Still there" from a ranger, no hiker's "Cleared" can decide it. If one would otherwise have cleared it, it says "Reported open, not confirmed by a ranger".
- A tree or a closure lasts while any "Still there" stands, without the words or the writer of a withdrawn first report. Once none does, it's gone, and takes no more follow-ups.
- An uncleared tree or closure in the coming days is always in the notes, once, however stale.
- No day that walks closed trail reads as clear, in either direction, with a signal or none.

Water:
- A spring is judged by its latest report, going by the day that it was seen and not the day that it was posted.
- A spring with no reports, or only stale ones, is unknown.
- A spring is dependable only if its latest report is fresh and says that it's flowing, and it isn't in a closure.
- A spring is in a closure if any uncleared one covers its mile, ends included, whoever posted that and however stale it is. A cleared closure isn't drawn.
- A spring that's dry, unknown or in a closure never shortens a dry stretch, in either direction.
- A dry stretch is never cut short because the coming days end. It runs on to dependable water, or to the end of the trail.

With no signal:
- A screen that's up to date goes by the server alone, whatever the device's clock says.
- Otherwise its day is the trail's date by the device's clock, but never earlier than the day that it last heard.
- It shows what it would on that day if nobody had posted since. So a spring with only stale reports is unknown there too, and shortens no stretch.
- Once that day is later than the one that it last heard, a line at the top gives the date of its last news. The line can't be dismissed, and goes when the screen is up to date.

Miles:
- Every distance is a whole number of tenths of a mile, and is the same in either direction.
- Notes come in the order that the hiker will reach them.
- Every listed spring is on the trail, and so is every standing report of a fallen tree, a closure or a tip.
- A pasted list adds a spring for every line that has anything in its cells, or adds none.

Privacy:
- Nobody else can see or change a hiker's saved position, or tell whether they have one. That includes rangers and admins.

## Other rules that you'd notice
- A server has one trail. Mile 0 is its south end, and "today" is the date in its time zone.
- The trail can't be shortened past a listed spring or a standing report of a tree, a closure or a tip, even one that says "Cleared". It can be past an unlisted spring, whose reports stay in the log.
- A report is stale when it's more than 7 days old. Rangers can set that from 1 to 60 days.
- A spring is judged as of today. A hiker is warned if its report will be stale when they reach it.
- If two reports of a spring from the same day disagree, it counts as dry.
- A spring in a closure keeps its note and its status, and says "In a closure". It has no advice to fill up. If it's flowing, it's a red square in its note and in the drawing.
- A spring keeps its reports when a ranger corrects its mile.
- A name wraps wherever it's shown, even if it has no spaces.
- Two springs can share a mile, unless they have the same name.
- An unlisted spring isn't counted and takes no new reports. It keeps its old ones, and can be listed again.
- A report can be dated up to a year back. Its form suggests the screen's day when it was begun, which is the server's on a screen that's up to date, however long it then waits for a signal.
- A report is begun at its first entry, and keeps its day and all that's picked or typed, valid or not. Each form has one at a time: each kind on "Post a report", and each spring's page.
- Until it's posted or canceled, a begun report is in its own form, or waits at the top of the screen and opens from there with no signal. Signing out discards it.
- While a report may have been saved, it can't be changed or posted again. Canceling it then only stops it waiting, and doesn't withdraw it. Nothing is sent again by itself after the first 30 seconds.
- A reload discards what's waiting. What has just been typed on the screen is put back or quoted, and on a later day its note is at most quoted.
- Disabling someone withdraws none of their reports.
- People offers to withdraw all the reports of anyone whom the ranger could disable, and says first how many there are. Any that are posted while the ranger decides go too.
- A hiker can post 200 reports a day, counting corrections and any that are withdrawn. A ranger has no limit.
- "Correct the mile" is in Reports, and takes a signal. The new mile is checked as a new report's is, and no nearby tree is offered. Saving the same mile changes nothing, and works even at the day's limit.
- A corrected report comes first in Reports, as the latest post, and can be corrected again or withdrawn. Its old entry leaves every list, even "Mine", and a form that's still open on that is refused.
- "Withdraw" on an old entry that's still on a screen leaves the corrected report standing, and says so.
- A corrected report has a ranger's badge just if its writer is a ranger when they correct it.
- A report that's over a year old can still be corrected. One that a change of time zone has left dated after today can't be until that day.
- If a change of time zone leaves a spring's latest report dated after today, the spring is unknown until that day.
- Besides water, fallen trees and closures, a hiker can post a tip, which has to say something.
- A position only moves when its hiker moves it. No report form is filled in from it, and it's never put in the page's address.
- If the trail is shortened past a hiker's position, they're taken to be at its north end.
- No form takes a mile with a letter in it, such as 1e2.
- A hiker looks 1 to 14 days ahead, at 0.1 to 99.9 miles a day. A note that's exactly at a day's end belongs to that day.
- A closure is listed where the hiker will first meet it, or as "here" if they're inside it. At any one mile, springs come first and tips last.
- Each later day that walks any of an uncleared closure begins with a "Still closed" line for it. One that ends exactly where the day begins has none.
- A tip leaves the notes when it's stale.
- A tree or a closure is one note, with the deciding report's writer, remark and age, and the first report's remark while that stands. "Withdraw" and "Show email" there are for the deciding report.
- Of two reports that tie in every way, the one posted last decides. A follow-up can be dated before the first report.
- Cleared trees and closures are in their day's folded line, in walking order, until the deciding report is stale. They then stay cleared, until a later "Still there".
- A note and each entry in Reports lead to the tree's or the closure's history, which has its standing reports, last seen first. One that's gone still shows any "Cleared" that stands.
- A follow-up is begun when "Still there" or "Cleared" is pressed, which takes no signal. It then waits as any report does, even if its note has gone.
- "Trees and closures" is reached from Reports. It has all the uncleared ones, by the mile of their south ends, and can be narrowed to the closures that are reported open.
- The form for a new tree offers "Still there" on the nearest uncleared tree within 0.2 miles, or the southern of two. The offer takes a signal, and posting never waits for it.
- The drawing names each end of the longest stretch that's a spring, with an arrow if that's past its edge.
- The first dry stretch begins where the hiker stands. The longest is chosen from those that they start in the coming days, and is the first of any that tie.
- If the last stretch ends at a spring that's past the coming days, that spring's note follows them, with its warnings.
- With no signal, Ahead knows the trail as far as twice the coming days, or the end of its last stretch if that's farther. A stretch that now runs past there is "at least" that long, and names no water at its end.
- Opening or reloading a page takes a signal. But a hiker who goes back to Ahead without one gets what it last heard in that tab, aged, with a line that says so.
- The time to cross a dry stretch is rounded up to a tenth of a day.
- A ranger can paste up to 1,000 springs at a time. If any row is wrong, has a letter in its mile or may have a comma there, none is saved. A message that names a row doesn't count blank ones. One about quotation marks names a line, and counts them all.
