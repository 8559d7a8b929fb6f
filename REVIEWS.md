# Reviews

## 2027-01-08, at d848ee4

### What was tried
- **The built server against a separate model,** for 12,000 random steps: sign-offs, take-backs, undos, changes, recuts, new lengths, requests and casting. Some came from late screens, some routines had nearly 4,000 counts, each undo was sent three times at once, and the server was killed 17 times. Every refusal, clearance, request and stretch agreed.
- **A visitor and other dancers** sent 13 calls and opened 3 pages that aren't theirs, and an assistant invited above their rank. Nothing leaked or was saved.
- **Large input:** 1,000 dancers with 2,000 separate counts each after 99 recuts, 7,500 waiting requests, and 3,000 changes. The slowest call took 4 seconds.
- **The page:** dialogs across a recut with a reload, Back or Cancel, two choreographers in one dialog, odd numbers, Shots left open overnight, Undo as a take-back arrives, random clicks, and a phone's width.

### Bugs
Each was seen in Chromium. Finale has 64 counts, with Verse at 1 and Chorus at 33. Ash is an assistant, and Cleo and Dee are choreographers.

**1. A gap's Sign off link carries old numbers past a recut, and clears different steps.**
- *Input:* Ann is cleared on 1–32 and 41–64. On her page, Ash presses Sign off beside the gap 33–40 and types a note. His tab is closed. Cleo puts in 8 counts after count 32, so the steps that he watched are now 41–48. He opens the same address again, and presses "Clear counts 33–40".
- *Right answer:* The screen shows the recut and is refused, or opens with no counts. Counts from before a recut are never saved against different steps (rule 17). Typed counts aren't put back in this case, and counts that a dialog only suggested are refused.
- *What it did:* It showed Ann, 33–40 and his note, with "What you had typed here has been put back" and no word of the recut. It saved, and Ann was cleared on 1–40 and 49–72. So she has eight new counts that nobody has seen her dance, and lacks the ones that Ash watched.
- *Two more ways to the same result:* Ash's phone is offline on Ann's page during the recut, and he presses Sign off just as it reconnects. Or the recut arrives on his open sign-off screen, and he presses Cancel and then Back.

**2. "Start again with the new numbers" lets a save overwrite another choreographer's edit, without asking.**
- *Input:* Cleo opens Edit Chorus, types "Double pirouette" under The steps, and chooses "The steps changed". Dee saves "No lift, kneel instead" as Chorus's description. Counts 1–8 are then cut. Cleo presses "Start again with the new numbers", enters 25 and 56, and saves.
- *Right answer:* The save is stopped, and shows Dee's text with Keep mine and Use theirs, as it does when there's no recut. Cleo was only told of the recut, and hasn't agreed to replace anything.
- *What it did:* It saved at the first press. Dee's description was gone, and no record keeps it. The dialog never mentioned it.
- *Also,* in the simulated browser: a section's name is lost in the same way, and so is a tempo in Edit routine when Cleo has typed a new length.

**3. The record says that cut counts have survived, once the routine is made longer.** Clearance stays right.
- *Input:* Ann is signed off on 57–64. Cleo shortens Finale to 56 under Edit routine, and then cuts 1–8 by a recut. Ann's entry says "None of it is left". Cleo then makes the length 64.
- *Right answer:* It still says that none is left. NOTES.md has an entry say where its *surviving* counts are, and these were cut.
- *What it did:* It says "Cleared counts 57–64. Now counts 49–56", of counts that have only just been added and are in her gaps.

### For the owner to decide
Each of these was tried, and fits NOTES.md as it's written.
- **Should a browser that can't store anything be able to get around rule 5?** Ash opens a sign-off for 1–8 with his storage full, and leaves count 3 out. Cleo changes 5–8, and his tab reloads, as a phone's may by itself. The warning is gone, count 3 is ticked again, and one press clears all of 1–8. Closing the tab and opening its address again does the same in any browser.
- **Should an undo bring back the "New steps" warning?** Ann is cleared on 1–32, and Cleo changes 13–16. A mistaken take-back of 9–32 removes that warning and its shading, and Undo doesn't restore them. Her page then shows 13–16 as an ordinary gap, so she may practice the old steps.
- **Should a repeated take-back lose its Undo?** If the same counts are taken back twice, the second removes nothing and the first is no longer the newest. Neither has Undo, so they have to be signed off by hand.
- **Should replacing a section ask whether the steps changed?** Removing Chorus and adding it again with a new description asks nothing, and everyone stays cleared on it.
