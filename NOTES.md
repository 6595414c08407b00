# Notes

## Rules that always hold
Who may do what:
- A visitor can only join, sign in, or reset a password. Anyone can join, even under a name that's in use.
- A hiker can read the trail, its springs and its standing reports, post reports, and save a position.
- A ranger can do all that a hiker can. Only a ranger can describe the trail, list, change or unlist a spring, invite or disable a hiker, or see other people's email addresses, including that of any standing report's writer.
- An admin is a ranger who also gives out roles.
- Nobody else can see or change a hiker's saved position, or tell whether they have one. That includes rangers and admins.

Reports:
- Nobody can post a report from someone else's account, or for a day that hasn't come.
- A report is never reworded, redated or erased.
- Only its writer or a ranger can withdraw a report. It then stays withdrawn, only its writer sees it, and every spring, tree, closure and stretch is as if it had never been posted, except that its own follow-ups still count.
- A ranger can withdraw all of one hiker's standing reports at once, disabled or not, just as if each were withdrawn singly. Nobody else's is touched.
- While its tab is open, a report that someone has begun is never lost without their say, and never saved twice. Two that they write separately are two, even if they're alike.
- However long after a lost reply the signal returns, a report, follow-up or correction that was saved stops waiting, with no error. One that wasn't is still there to send.

Corrections:
- Only its writer can correct a report's mile, and only of a standing fallen tree, closure or tip that isn't a follow-up.
- A correction withdraws the report and posts it at the new place, with the same writer, day seen and remark, wholly or not at all. So it never loses a warning, doubles it or makes it fresher. Follow-ups stay at the old place, and no other report changes.

Trees and closures:
- Anyone who is signed in can follow up a tree or a closure, and nothing else, with "Still there" or "Cleared". A follow-up is a report about the same place. It keeps every rule for reports, and changes no other.
- The first report counts as "Still there". Of the standing reports, the one seen latest decides. On one day, one with a ranger's badge beats a hiker's, then "Still there" wins, and then the one posted last.
- While a closure has a standing "Still there" from a ranger, no hiker's "Cleared" can decide it. If one would otherwise have cleared it, it says "Reported open, not confirmed by a ranger".
- A tree or a closure lasts while any "Still there" stands, without the words or the writer of a withdrawn first report. Once none does, it's gone, and takes no more follow-ups.
- An uncleared tree or closure in the coming days is always in the notes, once, however stale. No day that walks closed trail reads as clear, in either direction, with a signal or none.

Water:
- A spring is judged by its latest report, going by the day that it was seen and not the day that it was posted. It's unknown if it has no reports, or only stale ones.
- A spring is in a closure if any uncleared one covers its mile, ends included, whoever posted that and however stale it is.
- A spring is dependable only if its latest report is fresh and says that it's flowing, and it isn't in a closure. No other spring ever shortens a dry stretch, in either direction, with a signal or none.
- A dry stretch is never cut short because the coming days end. It runs on to dependable water, or to the end of the trail.

With no signal:
- A screen that's up to date goes by the server alone, whatever the device's clock says.
- Any other screen shows what it would if nobody had posted since, on the trail's date by the device's clock, or on the day that it last heard if that's later.
- While that date is later than its last news, a line at the top gives the date of that news, and can't be dismissed.

Miles:
- Every distance is a whole number of tenths of a mile, and is the same in either direction.
- Notes come in the order that the hiker will reach them.
- Every listed spring is on the trail, and so is every standing report of a fallen tree, a closure or a tip, even a "Cleared". The trail can't be shortened past one.
- A pasted list adds a spring for every line that has anything in its cells, or adds none.

## Other rules that you'd notice
The trail and its springs:
- A server has one trail. Mile 0 is its south end, and "today" is the date in its time zone.
- A report is stale when it's more than 7 days old. Rangers can set that from 1 to 60 days.
- A spring is judged as of today, and counts as dry if two reports from its last day disagree. A hiker is warned if its report will be stale when they reach it.
- If a change of time zone leaves a report dated after today, it can't be corrected until that day, and a spring that it decides is unknown until then.
- A spring in a closure has its note and its status, says "In a closure", and has no advice to fill up. If it's flowing, it's a red square in its note and in the drawing.
- A spring's reports go with it when it's moved, unlisted or listed again. While it's unlisted it isn't counted, takes no new reports, and may be past the trail's end.
- Two springs can share a mile, unless they have the same name.
- A ranger can paste up to 1,000 springs at a time, one to a line. The list is refused if any row is wrong, may have a comma in its mile, or has a cell whose opening quotation mark isn't closed on that line, as with a ditto mark. A message that names a row doesn't count blank ones. One about quotation marks names a line, and counts them all.
- No form or pasted list takes a mile with a letter in it, such as 1e2.
- A name wraps wherever it's shown, even if it has no spaces.

Posting:
- A tip has to say something.
- A report can be dated up to a year back, and a follow-up can be dated before the first report.
- A hiker can post 200 reports a day, counting corrections and any that are withdrawn. A ranger has no limit.
- The form for a new tree offers "Still there" on the nearest uncleared tree within 0.2 miles, or the southern of two. The offer takes a signal, and posting never waits for it.
- Someone who is disabled still has their reports, until a ranger withdraws them. People offers to withdraw all those of anyone whom the ranger could disable, and says first how many there are. Any that are posted while the ranger decides go too.

Unsent reports:
- A report is begun at its first entry, and a follow-up when "Still there" or "Cleared" is pressed. It keeps all that's picked or typed, valid or not, and suggests the screen's day when it was begun. Each form has one at a time: each kind on "Post a report", and each spring's page.
- Until it's posted or canceled, it's in its own form or waits at the top of the screen, even if its note has gone. Beginning a follow-up, or opening what's waiting, takes no signal.
- While it may have been saved, it can't be changed or posted again, and canceling it only stops it waiting. Nothing is sent again by itself after the first 30 seconds.
- Signing out or reloading discards what's waiting. After a reload, what has just been typed on the screen is put back or quoted, and on a later day its note is at most quoted.

Corrections:
- "Correct the mile" is in Reports, takes a signal, and works however old the report is. The new mile is checked as a new report's is, and no nearby tree is offered. Saving the same mile changes nothing, and works even at the day's limit.
- A corrected report is the latest post, and has a ranger's badge just if its writer is then a ranger. Its old entry leaves every list, even "Mine". On a screen that still has that entry, another correction is refused, and "Withdraw" leaves the corrected report standing and says so.

Trees and closures:
- A tree or a closure is one note, with the deciding report's writer, remark and age, and the first report's remark while that stands. "Withdraw" and "Show email" there are for the deciding report.
- A closure's note is where the hiker will first meet it, or "here" if they're inside it. Until it's cleared, it's in the drawing, and each later day that walks any of it begins with a "Still closed" line. One that ends exactly where the day begins has no line.
- Cleared trees and closures are in their day's folded line, in walking order, until the deciding report is stale. They then stay cleared, until a later "Still there".
- A note and each entry in Reports lead to the tree's or the closure's history, which has its standing reports, last seen first. One that's gone still shows any "Cleared" that stands.
- "Trees and closures" is reached from Reports. It has all the uncleared ones, by the mile of their south ends, and can be narrowed to the closures that are reported open.

Looking ahead:
- A position only moves when its hiker moves it, though one that's past the end of a shortened trail counts as that end. No report form is filled in from it, and it's never put in the page's address.
- A hiker looks 1 to 14 days ahead, at 0.1 to 99.9 miles a day. A note that's exactly at a day's end belongs to that day. At any one mile, springs come first and tips last. A tip leaves the notes when it's stale.
- The first dry stretch begins where the hiker stands. The longest is chosen from those that they start in the coming days, and is the first of any that tie. The time to cross it is rounded up to a tenth of a day.
- The drawing names each end of the longest stretch that's a spring, with an arrow if that's past its edge.
- If the last stretch ends at a spring that's past the coming days, that spring's note follows them, with its warnings.
- With no signal, Ahead knows the trail as far as twice the coming days, or the end of its last stretch if that's farther. A stretch that now runs past there is "at least" that long, and names no water at its end.
- Opening or reloading a page takes a signal. But a hiker who goes back to Ahead without one gets what it last heard in that tab, aged, with a line that says so.
