# Notes

## Open questions
There are none.

## Rules that always hold

### Who may see and do what
One server is one production, and nobody joins it without an invitation. Anyone can be cast in a routine, including an assistant. A dancer never learns another dancer's clearance, take-backs, requests or notes, and nobody signs off in someone else's name.

| | Dancer | Assistant | Choreographer |
|-|-|-|-|
| See a routine, its sections and its changes | If cast in it | Yes | Yes |
| See clearance, requests and assistants' notes | Their own | Everyone's | Everyone's |
| Ask to be checked, and cancel that | For themselves | For themselves | For themselves |
| Say that someone is out | Themselves | Anyone | Anyone |
| Sign a dancer off, take clearance back, or undo a take-back | No | Anyone else | Anyone else |
| Find the longest stretch for a shot | No | Yes | Yes |
| Set a routine, cast it, change its steps and recut it | No | No | Yes |
| Invite people | No | Dancers | Anyone |
| Rename someone | No | No | Anyone |
| Give roles, and disable accounts | No | No | Anyone else's |

### Shots
1. A usable stretch has the same dancers cleared on every one of its counts, and at least as many as the shot needs. None is longer than the one that's shown.

### Clearance
A *ruling* is a sign-off, a take-back or an undo. A *recut* puts counts into a routine or cuts a range out of it, and renumbers the later ones.

2. A dancer is cleared on a count only if an assistant or a choreographer has signed them off on it since it last changed, under the number that it had then.
3. A change of steps removes everyone's clearance on its counts, and none outside them.
4. A ruling alters only its own counts, for only the dancers that it names. An undo clears no count that its take-back didn't remove, and a take-back is undone once at most.
5. After any recuts, a dancer is cleared on just the surviving steps that they were cleared on before, under their new numbers, even if they're out of the cast. New counts are a gap for everyone, and clearance on cut ones never comes back.
6. A routine has 1 to 4,000 counts. A new length comes with a change of all the counts that were cut or added at the end, or with a recut that leaves just that length. A recut is saved together with all that it moves, or not at all.

### Late screens
7. Counts from a screen or a dialog are refused whole if it has missed any of these since it was opened or started again.

   | What it missed | What's refused |
   |-|-|
   | A change of steps | A sign-off or an answer that would clear one of those counts. |
   | A take-back | A sign-off or an answer that would clear that dancer on one of those counts. That's so even if they weren't cleared there, or were added to the screen later, or the take-back has been undone. |
   | A recut | A sign-off, an answer, a take-back, a request, a change of steps or a section's new start that names any count from the first that was put in or cut onward. A sign-off or an answer names every count that was watched. A new length or another recut is always refused. |
   | A restore that lost a change or a recut that it had seen | Each of those saves, on any counts, whatever has happened since. It has seen the changes and recuts from before it was opened or started again, and any that it has warned of. |

8. Starting a dialog again never replaces someone else's edit without asking.

### The record
9. Changes, recuts and rulings are never edited or removed. No ruling's revision is past its routine's, and each sorts after its dancer's earlier ones.
10. Neither a dancer's page nor Changes says that a count has survived once a recut or a shorter length has cut it. Counts that are added in its place are new ones.

### Requests
11. No request is added for a dancer who has 50 waiting in that routine. Any over that from before there was a limit stay.
12. Every waiting request is listed in Checks and on its dancer's page.

## Other rules

### People
- Two people may have the same name.
- Inviting someone again before they've accepted sends a new link. From a choreographer it also replaces their name and role, and an assistant has to give the same name.
- Someone can be cast and signed off before they've accepted. Withdrawing their invitation takes them out of every cast, and if they're invited again they start with no clearance.
- A dancer who is taken out of a cast keeps their sign-offs, less any changes, in case they're cast again. Disabling an account takes it out of every cast, and enabling it doesn't put it back.
- Someone who is marked as out is out of every routine, until the start of the day that was chosen, in the time zone of whoever chose it. That day is shown without its year.

### Routines and sections
- A routine is never deleted. One that's marked as wrapped is listed apart, and can still be used like any other.
- A routine's plain address leads a dancer in its cast to their own counts, even if it has a shot in it. Staff get Shots there, whether or not they're cast.
- A section that a shorter length leaves past the end is hidden until its counts are added again.
- On a count sheet, each section starts a fresh phrase, and numbers its phrases from 1.
- An edit that alters a section's description, even from or to nothing, has to choose "Only the wording changed" or "The steps changed". The second saves the edit and a change of steps together, or neither. It suggests the section's counts, from its new start if this edit or someone else's moves that. Adding or removing a section asks no such thing, and never touches clearance.
- A recut moves a section's start with its count, so new counts belong to the section before them, if there is one. If its first count is cut, it starts at its first surviving one. A section with no counts left is removed, as is any that's hidden. Before the recut is saved, its dialog says which counts move where, and which sections will go.

### Shots
- If no number is entered, the shot is for everyone who is in today.
- A shot whose section has since gone is planned over the whole routine. One that must include someone who has left the cast has no stretch.

### Rulings
- A sign-off only adds clearance, so counts that were watched and not passed keep whatever they had. For a group, it saves all of its dancers or none.
- Undo is one press on a dancer's page, with no note, whoever made the take-back and whenever they did. If someone else's take-back replaces the one that was showing Undo, the next press saves nothing and says so. Any undo that's refused gives the reason.
- An undo is listed above its take-back, and says which counts were cleared again, by whom and when. The dancer sees it too. It doesn't bring back a "New steps" warning or shading that the take-back removed.
- If the same counts are taken back twice, neither has Undo.

### Requests
- A dancer can't have two waiting requests that share a count.
- A request gets one answer, which may clear all, part or none of it. It goes when its dancer leaves the cast, and loses any counts that a shorter length cuts.
- A change of steps leaves a request waiting, with a warning. So does a recut that puts counts in between two of its own, but not one that only moves or shrinks it. It keeps its place in Checks and any warning, even if the counts that it was warned about are cut.

### The record
- Changes lists each recut, with what was put in or cut, its note, its author and its time.
- Changes and rulings keep the numbers that they were made with. If a recut has since moved or cut their counts, they also say where the surviving ones are now, or that none is left. A shorter length alone doesn't make them say so.
- The shading for changed steps moves with its counts.

### Open screens
- A screen or a dialog that rule 7 would refuse shows why as soon as that arrives, and stays as typed. It offers to start again, which counts as opening it anew and keeps its dancers and note.
  - After a change or a take-back, the assistant can leave those counts out instead.
  - After a recut or a restore, starting again empties the counts that were entered, and an answer takes its request's new counts. If a recut has left none of those, it just shows the recut and its note. A count sheet with old numbers names no sections.
- An edit that rule 7 doesn't name, such as a title, a section's name or its removal, is saved after a recut or a restore, and moves nothing back.
- After Edit section or Edit routine is started again, its save is stopped with Keep mine and Use theirs for each field that was typed in and that someone else has edited since the typing began or the recut came, even if that was answered before. Their other edits are kept, and stop nothing. A recut is no clash, but a start or a length that was set by hand is one.
- The Ask, Change steps and Edit section dialogs stay open as typed, whatever happens to the gap or the section that they were opened from.
- A sign-off screen is opened anew in a new tab, after Cancel or a save, or by a link if nothing had been entered on it. Otherwise it's the same screen, with its dancers, ticks and note, until the tab is closed or signed out. That covers a reload, Back, a lost connection, a new sign-in, and a role that's taken away and given back. In a browser that allows no storage, a reload or Back opens it anew.
- Counts that were typed before a recut aren't put back in their fields on a screen or a dialog that's opened after it.
- A gap's Sign off link suggests no counts if a recut has renumbered any of them since its page was drawn, or a restore has lost a change or a recut from before that, however it's reached. An address that doesn't say when it was made is taken to be from before any recut.
