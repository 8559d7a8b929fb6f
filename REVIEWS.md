# Reviews

The five bugs below have been fixed. The owner has settled the seven questions, and each stays as it was.

## 2027-01-08, at d848ee4

### What was tried
- **The built server against a separate model,** for 12,000 random steps: sign-offs, take-backs, undos, changes, recuts, new lengths, requests and casting. Some came from late screens, some routines had nearly 4,000 counts, each undo was sent three times at once, and the server was killed 17 times. Every refusal, clearance, request and stretch agreed.
- **A visitor and other dancers** sent 13 calls and opened 3 pages that aren't theirs, and an assistant invited above their rank. Nothing leaked or was saved.
- **Large input:** 1,000 dancers with 2,000 separate counts each after 99 recuts, 7,500 waiting requests, and 3,000 changes. The slowest call took 4 seconds.
- **The page:** dialogs across a recut with a reload, Back or Cancel, two choreographers in one dialog, odd numbers, Shots left open overnight, Undo as a take-back arrives, random clicks, and a phone's width.

### Bugs
Each was seen in Chromium. Finale has 64 counts, with Verse at 1 and Chorus at 33. Ash is an assistant, and Cleo and Dee are choreographers.

**1. A gap's Sign off link carries old numbers past a recut, and clears different steps.**
- *Input:* Ann is cleared on 1–32 and 41–64. On her page, Ash presses Sign off beside the gap 33–40 and types a note. His tab is closed. Cleo puts in 8 counts after count 32, so the steps that he watched are now 41–48. He opens the same address again, and presses "Clear counts 33–40".
- *Right answer:* The screen shows the recut and is refused, or opens with no counts. Counts from before a recut are never saved against different steps (rule 17). Typed counts aren't put back in this case, and counts that a dialog only suggested are refused.
- *What it did:* It showed Ann, 33–40 and his note, with "What you had typed here has been put back" and no word of the recut. It saved, and Ann was cleared on 1–40 and 49–72. So she has eight new counts that nobody has seen her dance, and lacks the ones that Ash watched.
- *Two more ways to the same result:* Ash's phone is offline on Ann's page during the recut, and he presses Sign off just as it reconnects. Or the recut arrives on his open sign-off screen, and he presses Cancel and then Back.

**2. "Start again with the new numbers" lets a save overwrite another choreographer's edit, without asking.**
- *Input:* Cleo opens Edit Chorus, types "Double pirouette" under The steps, and chooses "The steps changed". Dee saves "No lift, kneel instead" as Chorus's description. Counts 1–8 are then cut. Cleo presses "Start again with the new numbers", enters 25 and 56, and saves.
- *Right answer:* The save is stopped, and shows Dee's text with Keep mine and Use theirs, as it does when there's no recut. Cleo was only told of the recut, and hasn't agreed to replace anything.
- *What it did:* It saved at the first press. Dee's description was gone, and no record keeps it. The dialog never mentioned it.
- *Also,* in the simulated browser: a section's name is lost in the same way, and so is a tempo in Edit routine when Cleo has typed a new length.

**3. The record says that cut counts have survived, once the routine is made longer.** Clearance stays right.
- *Input:* Ann is signed off on 57–64. Cleo shortens Finale to 56 under Edit routine, and then cuts 1–8 by a recut. Ann's entry says "None of it is left". Cleo then makes the length 64.
- *Right answer:* It still says that none is left. NOTES.md has an entry say where its *surviving* counts are, and these were cut.
- *What it did:* It says "Cleared counts 57–64. Now counts 49–56", of counts that have only just been added and are in her gaps.

### For the owner to decide
Each of these was tried, and fits NOTES.md as it's written.
- **Should a browser that can't store anything be able to get around rule 5?** Ash opens a sign-off for 1–8 with his storage full, and leaves count 3 out. Cleo changes 5–8, and his tab reloads, as a phone's may by itself. The warning is gone, count 3 is ticked again, and one press clears all of 1–8. Closing the tab and opening its address again does the same in any browser.
- **Should an undo bring back the "New steps" warning?** Ann is cleared on 1–32, and Cleo changes 13–16. A mistaken take-back of 9–32 removes that warning and its shading, and Undo doesn't restore them. Her page then shows 13–16 as an ordinary gap, so she may practice the old steps.
- **Should a repeated take-back lose its Undo?** If the same counts are taken back twice, the second removes nothing and the first is no longer the newest. Neither has Undo, so they have to be signed off by hand.
- **Should replacing a section ask whether the steps changed?** Removing Chorus and adding it again with a new description asks nothing, and everyone stays cleared on it.

## 2027-01-08, a second look, at 11fef5a

The three bugs above are still open, and weren't tried again.

### What was tried
All of it used the built server, with Chromium for the page.
- **An upgrade from the first build (e1ffe2b),** with tabs left open. Clearance and 61 requests came through, an old take-back was undone correctly after a recut, and the old tabs' late saves were refused. Going back to that build refused to start, and lost nothing.
- **The data folder:** put back to an earlier copy (bug 1), opened by a second server, which was refused, and cut short, which lost the last save with a warning in the log.
- **An open sign-off screen** through a proxy's error pages, a new password, a sign-in after a reload or in another tab, leaving during a save, and a change of role (bug 2).
- **Accounts:** odd and repeated addresses, an invitation that's disabled or outranks its sender, two choreographers demoting each other at once, and a new ADMIN_EMAIL. A dancer who signed in on an assistant's browser found none of his typing.
- **The page:** typing from one section's or dancer's dialog turning up in another's, blank lines in a description, dates thousands of years ahead, odd addresses, and Checks as a filter or a page empties. All of those held. A title of 80 letters with no space makes a phone scroll sideways.
- **Large input, on the page.** Shots is the slow screen. It opened in 1 second for 60 dancers with 30 changes, and in 3 for 150 with 50. For 1,000 with 100 it took 24 seconds, and 9 more for a new number of dancers, though the server answered in half a second.

### Bugs
Both let a late sign-off through, and both need something rare to happen while its screen is open. Finale and its people are as above, and Bo is in the cast.

**1. After a backup is restored, a screen that was open can miss a change or a recut.**
- *Input:* The data is backed up, and Cleo then changes 41–48. Ash opens Sign off, and enters Bo and 1–16. The server is restored from the backup. Cleo changes 5–8, and Ash presses "Clear counts 1–16".
- *Right answer:* It's refused, since 5–8 changed after he opened the screen (rule 5).
- *What it did:* It showed no warning, and cleared Bo on 1–16, including the new steps. It did the same when Ash reloaded and signed in again after the change.
- *Also,* if Cleo puts 8 counts in at the start instead, Bo is cleared on 1–16. He gets eight counts that nobody has seen, and lacks 17–24, which Ash watched (rule 17).
- `stet deploy docker` can't make out/backup on this machine. So the backup was a copy of the stopped server's folder, and Ash's session was ended by disabling and enabling him.

**2. A role that's taken away and given back wipes the warning from an open sign-off screen.**
- *Input:* On Bo's page, Ash presses Sign off beside the gap 1–16, and watches without touching anything. Cleo changes 5–8, and his screen warns him. She presses "Make dancer" on Ash by mistake, and then "Make assistant". His screen shows an error, and comes back by itself. He presses "Clear counts 1–16".
- *Right answer:* The warning is still there, and the sign-off is refused (rule 5), as it is if he has typed a note. He did none of the things that NOTES.md says open a screen anew.
- *What it did:* The warning was gone, and Bo was cleared on 1–16, including the new steps.
- *Also,* an answer's screen loses its warning of a take-back in the same way, and clears those counts again (rule 13).

### For the owner to decide
- **Should the counts under "The steps changed" follow someone else's edit?** Cleo rewrites Chorus, and is offered 33–64. Dee moves its start to 49, and Cleo's From count turns into 49. Her first Save is stopped, but only "Starts at count" is marked as changed. Her second leaves everyone cleared on 33–48. The counts in Change steps stay put, and so do ones that she has typed.
- **Should two people be allowed the same name?** Two dancers called Ann look just alike in the cast and in Sign off's list of dancers, so it's easy to clear the wrong one.
- **Should an absence show its year?** A return on 9 January 2028, entered on 8 January 2027, reads "Out, back Jan 9" to the dancer and the staff. It looks like tomorrow, and keeps her out of every shot for a year.
