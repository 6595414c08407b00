# Reviews

## 2027-01-08, of 18c8f86

Four bugs were found. None is in what's proved. The examples use TICKET.md's board, on March 1.

### What was tried
- On the built server, 2,500 random posts, follow-ups, corrections and withdrawals by six people, with five kills. Over 800 outlooks, the list of trees and closures, and every page of Reports matched a separate model.
- Strangers, 16 corrections of one report at once, racing posts at the day's limit, a correction repeated across a kill, bad cursors, and joining at an invited address. All were right.
- 24 odd pasted lists, 1,000 full rows of Chinese text, and 15 ways of typing a mile.
- In the page, lost replies followed by outages of up to 10 days, a fast clock, a session that ends, and leaving a form. On ten random boards, Ahead and Springs aged to just what the server then said.

### Bugs, worst first
**1. An unsent report is lost while its tab is open, and a water report goes with no word.**
- Input: on "Post a report", with no signal, Ann picks Willow Seep and "Dry", and presses "Post the report", which fails. She then does either of these:
  - She taps Ahead to read her notes. When the signal returns, she goes Back, or presses "Post a report".
  - She fills in "Fallen tree" at mile 30 too, and posts that when the signal returns.
- Right: her "Dry" is still there to send, with its day. NOTES.md says "An unsent report lasts while its tab is open", and there was no reload.
- Seen: the water form is blank, even on the same day, and no notice mentions it. In the second case she's told "Thank you. Your report is on the board.", only the tree is saved, and Willow Seep stays dependable for everyone. The form on a spring's own page is emptied by a visit to Ahead too. Typed text is only quoted, as in "You had typed: “50 55”" for a closure, and its form is blank. A tree's form is emptied by Ahead and Back even with a signal.

**2. A pasted list with ditto marks silently loses springs.**
- Input: a ranger pastes these rows, where → is a tab and `"` means "as above":

      24.3→A→Left of trail
      38.1→B→"
      40→C→"
      41→D→"
      42→E→"

- Right: five springs, or a refusal. NOTES.md says that if any row is wrong, none is saved.
- Seen: it's accepted, and only A, B and D are listed. B's directions are "40→C", and D's are "42→E". Likewise, directions that begin `"Unreliable, ask Jo` swallow every row down to one that ends `pipe is 6"`.

**3. With a signal, a fast clock changes the day on a report's form.**
- Input: Ann's phone is a day fast, and has a signal. Willow Seep's page suggests March 1. She taps "Dry" or "Flowing".
- Right: it still suggests March 1, as a follow-up's form does. NOTES.md says "A screen that's up to date goes by the server alone, whatever the device's clock says", and that a form suggests the day on which it was begun.
- Seen: the tap changes the day to March 2. Posting is refused with "That day hasn't come yet on the trail.", until she retypes it. If she posts it the next day instead, the "Flowing" that she saw on March 1 is saved as seen on March 2.

**4. After a lost reply and over a day with no signal, a saved change looks unsaved.**
- Input: the ticket's case 7. Bo saves 27.0, the reply is lost, and his signal returns 26 hours later.
- Right: "he's shown no error once the signal returns". That's so after 2 hours.
- Seen: the form stays open on mile 72.0 with "This may or may not have been saved. Please check.", and Save gives a second error. There's one tree, at 27.0.
- The same with Ann's "Cleared", "Keep for later" and 48 hours: beside that notice, the page says "Not sent yet" of a follow-up that's on the board. Opening and posting it saves a second copy.

### For the owner to decide
NOTES.md allows each of these. Each was tried, and could hurt a user.
- **Should follow-ups move with a correction?** This is NOTES.md's open question, and it cuts both ways. Rae confirms her own closure and then corrects it to miles 41.0 to 45.5: both places are closed, and Cold Creek still doesn't count. Rae clears Bo's closure and he then moves its end by 0.1: it's closed again, and Ann's longest stretch goes from 33.3 to 47.1 miles. A confirmed tree that's moved by 0.1 becomes two notes.
- **Should Ahead count on water that the hiker has since seen is dry?** Ann goes from Ahead to Willow Seep's page, posts "Dry", loses her signal, and taps Ahead. It gives Willow Seep as her next dependable water, under "this is what you last heard here".
- **Should the last camp's spring warn of the stretch after it?** From mile 14.2, at 10 miles for 1 day, Ann ends at Willow Seep. Her longest stretch is 10.0 miles, and nothing mentions the 47.1 that begin there.
- **Should a spring stay "Flowing" however far it's moved?** Moved from mile 24.2 to 50.0, Willow Seep cuts Ann's longest stretch from 47.1 to 30.0 miles.
- **Should one hiker be able to clear a closure that no ranger holds?** That includes a former ranger's closure once she corrects it by 0.1, since it loses its badge.
- **Should "Keep for later" outlast a reload?** The follow-up and its note go with no notice, and a phone may reload a tab by itself.

## 2027-01-08, of 08fae9b

This looked where the review above didn't, whose four bugs are still open. Five more were found, all in the page. None loses data or gives a wrong distance. The examples use TICKET.md's board, on March 1.

### What was tried
- Accounts, on the built server: invitations that are repeated, canceled or disabled, joining at a taken or disabled address, old links and sessions, two admins demoting each other at once, and restarts with another ADMIN_EMAIL. All were right, and all 598 time zones work.
- Saved data: a board of 600 reports from 07ea35f came through the upgrade unchanged, and works through a link. A journal that's cut short, altered or missing stops the server with a reason, as does a second server or going back to the old release.
- Size: with 3,000 springs and 45,000 reports, each screen's query took under 0.2 s, and withdrawing them all took 1.7 s.
- In the page: other languages and device time zones, printing, the spring picker, the position form, a report that changes under an open dialog, and two follow-ups at once. No position was left in the browser's storage. The tests of the report, follow-up, correction, position and spring forms also pass in Chromium.

### Bugs, worst first
**1. A day that's wholly inside a closure is said to have no reports.**
- Input: Rae corrects her closure to miles 41.0 to 60.0, and Ann opens Ahead.
- Right: Day 3, from mile 45.0 to 57.5, doesn't read as clear, since a standing report closes every mile of it. NOTES.md lists a closure just once, but that doesn't make this sentence true.
- Seen: Day 3 says only "There are no springs or reports on this day's walk." The closure's note is under Day 2.

**2. No nearby tree is offered if the mile has a comma, though the form accepts that mile.**
- Input: Bo's tree is at mile 27.0. With her browser in German or Canadian French, Ann fills in "Fallen tree" at mile `27,1`, with a signal.
- Right: "A tree has already been reported at mile 27.0. Is yours the same one?", as for `27.1`. NOTES.md says that the form offers the nearest uncleared tree within 0.2 miles.
- Seen: there's no offer, and posting saves a second tree at 27.1. In English, `1,204.5` does the same for a tree at mile 1204.5, and so does `２７.１` in full-width digits.

**3. Printing cuts off a wide drawing, and can leave out the longest stretch.**
- Input: a 2,650-mile trail has a flowing spring every 3 miles, except between miles 213 and 240. A hiker at mile 0 looks 14 days north, at 20 miles a day, and prints Ahead on letter paper.
- Right: all 14 days are drawn, with the 27.0-mile stretch marked, as SPEC.md asks. Paper can't be scrolled.
- Seen: in Chromium's PDF the drawing stops at Day 10, above a printed scroll bar. It shows only 3-mile gaps, and marks none. The figure above it still says 27.0 mi.

**4. On a phone, a flowing spring's dot hides a short closure beside it.**
- Input: in place of Rae's closure, miles 24.3 to 25.0 are closed, just past Willow Seep. Ann opens Ahead, 390 pixels wide.
- Right: the closure shows in the drawing, whose key has "Closed".
- Seen: its 4-pixel mark is under Willow Seep's 12-pixel dot, and the drawing looks like an open trail. The closure's note is right.

**5. A name in Hebrew pulls a report's age apart.**
- Input: a hiker named דנה reports a tree that she saw 12 days ago.
- Right: her name, and then "12 days ago (Feb 17)".
- Seen: from left to right, the line has "12", the comma, her name, and then "days ago (Feb 17)".

### For the owner to decide
Each was tried, and could hurt a user, though NOTES.md allows it or doesn't say.
- **Should a hiker be able to begin a report with no signal?** From Ahead, "Post a report" gives only "The server can't be reached." So someone at a dry spring can't note it, unless the form was already open. "I'm here" fails too.
- **Should a form's day be fixed before the hiker has said what they saw?** Ann opens the form while she has a signal, on March 1, and picks Willow Seep. She gets there on March 3, taps "Dry" and posts it, without changing the suggested day. It's saved as March 1, so Bo's "Flowing" of March 2 decides, and the spring stays dependable.
- **Should an unsent follow-up outlast a correction?** With no signal, Ann keeps a "Still there" on Rae's closure for later. Rae moves its end from 40.5 to 40.6. Ann is then refused with "That tree or closure isn't on the board.", which reads as if the trail had reopened.
