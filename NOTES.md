# Notes

## Open questions
There are none.

## Rules that always hold

### Who may see and do what
One server is one production, and everyone is invited to it. Anyone can be cast in a routine, including an assistant.

| | Dancer | Assistant | Choreographer |
|-|-|-|-|
| See a routine, its sections and its changes | If cast in it | Yes | Yes |
| See clearance, requests and assistants' notes | Their own | Everyone's | Everyone's |
| Ask to be checked, and cancel that | For themselves | For themselves | For themselves |
| Say that someone is out | Themselves | Anyone | Anyone |
| Sign a dancer off, take clearance back, or undo a take-back | No | Anyone else | Anyone else |
| Find the longest stretch for a shot | No | Yes | Yes |
| Set a routine, cast it, change its steps and recut it | No | No | Yes |
| Invite people | No | Dancers | Anyone |
| Rename someone | No | No | Anyone |
| Give roles, and disable accounts | No | No | Anyone else's |

### Clearance
1. A usable stretch has the same dancers cleared on every one of its counts, and at least as many as the shot needs.
2. No usable stretch is longer than the one that's shown.
3. A change of steps removes everyone's clearance on its counts.
4. A change of steps removes no clearance outside its counts.
5. A sign-off from a screen that was opened before a change to any of the counts that it would clear is refused, and none of it is saved.
6. A dancer is cleared on a count only if an assistant or a choreographer has signed them off on it since it last changed, under the number that it had then.
7. Nobody signs themselves off, or signs in someone else's name.
8. Changes, recuts, sign-offs, take-backs and undos are never edited or removed.
9. A dancer never learns another dancer's clearance, take-backs, requests or notes.
10. A sign-off or a take-back alters only its own counts, for only the dancers that it names.
11. A new length comes with a change of all the counts that were cut or added at the end, or with a recut that leaves just that length.
12. No ruling's revision is past its routine's, and each sorts after its dancer's earlier ones.
13. Counts that were taken back from a dancer are cleared again only by an undo that names that take-back, or from a screen that was opened, or started again, after it. Any other sign-off or answer that would clear one of them is refused whole, even if the dancer wasn't cleared there, or was added to the screen later, or the take-back has been undone.

### Requests
14. No request is added for a dancer who has 50 waiting in that routine. Any over that from before there was a limit stay.
15. Every waiting request is listed in Checks and on its dancer's page.

### Recuts
A recut puts counts into a routine or cuts a range out of it, and renumbers the later ones.

16. After any recuts, a dancer is cleared on just the surviving steps that they were cleared on before, under their new numbers, even if they're out of the cast. New counts are a gap for everyone, and clearance on cut ones never comes back.
17. Counts that were entered before a recut are never saved against different steps. A sign-off, answer, take-back, request, change of steps or new start for a section from a screen that was opened before it is refused whole, if it names any count from the first that was put in or cut onward. A sign-off or an answer names every count that was watched. A new length or another recut from such a screen is always refused.
18. A recut leaves 1 to 4,000 counts, and is saved together with all that it moves, or not at all.

### Undoing a take-back
19. An undo affects only its own dancer, and clears no count that its take-back didn't remove.
20. A take-back is undone once at most.

### Restoring a backup
21. A screen or a dialog that had seen a change or a recut that a restore lost can save no counts, whatever has happened since. That goes for each kind of save in rule 17, on any counts. It has seen the changes and recuts from before it was opened or started again, and any that it has warned of.

### Edits
22. Starting a dialog again never replaces someone else's edit without asking.

### The record
23. No entry, on a dancer's page or in Changes, says that a count has survived once a recut or a shorter length has cut it. Counts that are added in its place are new ones.

## Other rules
- A dancer who is taken out of a cast keeps their sign-offs, less any changes, in case they're cast again. Disabling an account takes it out of every cast, and enabling it doesn't put it back.
- A routine has up to 4,000 counts. Adding counts at its end or cutting them is recorded as a change of those counts, so ones that are cut and added again come back with no clearance.
- A routine's plain address leads a dancer in its cast to their own counts, even if it has a shot in it. Staff get Shots there, whether or not they're cast.
- A routine is never deleted. One that's marked as wrapped is listed apart, and works as before.
- A section runs from its first count until the next section. One that a shorter length leaves past the end is hidden until its counts are added again.
- A recut moves a section's start with its count, so new counts belong to the section before them, if there is one. If its first count is cut, it starts at its first surviving one. A section with no counts left is removed, as is any that's hidden. Before the recut is saved, its dialog says which counts move where, and which sections will go.
- On a count sheet, each section starts a fresh phrase, and numbers its phrases from 1.
- The shading for changed steps moves with its counts.
- An edit that alters a section's description, even from or to nothing, is refused until the choreographer chooses "Only the wording changed", which leaves clearance alone, or "The steps changed". That saves the edit and an ordinary change of steps together, or neither. It suggests the section's counts, from its new start if this edit or someone else's moves that. Other edits, and adding or removing a section, ask nothing and never touch clearance.
- A sign-off only adds clearance. Counts that were watched and not passed keep whatever they had, and a change to those doesn't stop it.
- A mistaken sign-off is undone by taking back that dancer's clearance on a range, and both stay on the record.
- On a dancer's page, a take-back has Undo while it's the newest entry in their Sign-offs list, if it removed any clearance that can still be given back. It doesn't matter who made it, or when. One press, with no note, clears the dancer again on the counts that it removed, under the numbers that they have now, less any that have since changed or been cut.
- An undo is a new entry above its take-back, which says which counts were cleared again, by whom and when. The dancer sees it too. It can't itself be undone, and it doesn't give an earlier take-back its Undo again. So if the same counts are taken back twice, neither has Undo. It doesn't bring back a "New steps" warning or shading that the take-back removed.
- If someone else's take-back replaces one that was showing Undo, the next press saves nothing and says so, since it may have been meant for the earlier one.
- An undo is refused with the reason, and nothing is saved, if its take-back is no longer the newest entry, or has nothing to give back, or its dancer has left the cast.
- Signing off a group saves all of its dancers or none.
- A sign-off screen shows a change, or a take-back from one of its dancers, as soon as one touches the counts that it would clear. It's refused until the assistant leaves those counts out or starts again, which counts as opening it anew. Other dancers' take-backs, and ones on other counts, stop nothing.
- A sign-off screen is opened anew in a new tab, after Cancel or a save, or by a link if nothing had been entered on it. A reload, Back, a lost connection or a new sign-in carries on with the same one. So does a screen that comes back by itself, as when a role is taken away and given back, even in a browser that allows no storage.
- A tab keeps an unfinished sign-off, with its dancers, ticks and note, until it's saved or canceled, or the tab is closed or signed out. In a browser that allows no storage, a reload or Back opens the screen anew.
- A dancer can't have two waiting requests that share a count. A request gets one answer, which may clear all, part or none of it. It also goes when a sign-off or an undo clears at least one of its counts and leaves its dancer cleared on all of them, or when its dancer leaves the cast, and it loses any counts that are cut. A change of steps leaves it waiting, with a warning.
- A recut moves a request with its counts. It keeps its place in Checks and any warning, even if the counts that it was warned about are cut. It loses its cut counts, and goes if none is left. If counts are put in between two of its own, it takes them in and gets the warning. Moving or shrinking gives none.
- The Ask, Change steps and Edit section dialogs stay open as typed, whatever happens to the gap or the section that they were opened from.
- A screen or a dialog that would be refused for a recut shows it as it arrives, stays as typed, and offers to start again. That keeps its dancers and note, and empties the counts that were entered. An answer starts again on its request's new counts. If those were all cut, it just shows the recut and its note. A count sheet with old numbers names no sections.
- A screen or a dialog that's stopped by a restore says so, stays as typed, and offers to start again, as for a recut. A new name or title is still saved. A restart stops nothing, and nor does a restore that lost nothing that it had seen.
- A gap's Sign off link suggests no counts if a recut has renumbered any of them since its page was drawn, or a restore has lost a change or a recut from before that, however it's reached. An address that doesn't say when it was made is taken to be from before any recut.
- Counts that were typed before a recut aren't put back in their fields on a screen or a dialog that's opened after it.
- After Edit section or Edit routine is started again, its save is stopped with Keep mine and Use theirs for each field that was typed in and that someone else has edited since the typing began or the recut came, even if that was answered before. Their other edits are kept, and stop nothing. A recut is no clash, but a start or a length that was set by hand is one.
- Other edits from before a recut, such as a title, a section's name or its removal, are saved and move nothing back.
- Changes lists each recut, with what was put in or cut, its note, its author and its time. Earlier changes, sign-offs, take-backs and undos keep the numbers that they were made with. If a recut has since moved or cut their counts, they also say where the surviving ones are now, or that none is left. A shorter length alone doesn't make them say so.
- "Today" leaves out those who are marked as out. They're out of every routine, until the start of the day that was chosen, in the time zone of whoever chose it. That day is shown without its year.
- Of several stretches that are as long, the earliest is shown, with everyone who could dance it. If no number is entered, the shot is for everyone who is in today.
- A shot whose section has since gone is planned over the whole routine. One that must include someone who has left the cast has no stretch.
- Two people may have the same name.
- Inviting someone again before they've accepted sends a new link. From a choreographer it also replaces their name and role, and an assistant has to give the same name.
- Someone can be cast and signed off before they've accepted. Withdrawing their invitation takes them out of every cast, and if they're invited again they start with no clearance.
