# Notes

## Rules that must always hold

### Who may see and do what
Nobody joins uninvited, or on an invitation whose sender is no longer a head rigger, unless it was sent before senders were recorded. A visitor sees only the sign-in screen.

| Who | Sees | Does |
|-|-|-|
| Head rigger | Everything | Describes the pipes, invites people and gives roles, books and closes shows, signs every plan or sends it back |
| Engineer | The pipes and every show | Signs a plan that's close to a limit, or sends any plan back |
| House crew | The pipes and every show | Checks that a show is cleared before lifting it |
| Touring company | The pipes, and only the shows that they're on | Enters their lights and scenery, undoes their last change, and asks for signatures |

Anyone who can see an open show can comment on it. Only a head rigger sees email addresses. A company can't learn another show's title or dates, even from a refusal.

### Loads
1. Each weight is divided between the line on either side of it, and the nearer one takes proportionally more. A wide piece's weight lies evenly along its width, and the part between two neighboring lines is divided as if it hung at that part's middle.
2. The loads on the lines add up to exactly the weight hung, in whole grams. Each piece is rounded by itself: starting from stage left, the running total of its exact shares is rounded to the nearest gram, halves up, and each line takes what it adds to that. So its shares add up to its weight, and each is less than a gram from exact.
3. A plan has each pipe only once, so a line is judged by all that hangs from it. An open show's plan is always judged by the pipes as they are now.

### Signatures
4. Nobody can sign a plan that has a line over its limit, or a pipe over its own. Exactly at a limit isn't over it.
5. A show is cleared to lift exactly when it's open, has every signature that it needs, and today is one of its days. It needs a head rigger's signature, and an engineer's too if any loaded line or pipe is close to its limit, which is at 80% of it or more.
6. People sign only in their own name and their own role, and nobody signs as both rigger and engineer.
7. Any change to a piece cancels the signatures. So does any change to a pipe that the plan uses, including its own limit.
8. A signature from an outdated screen is refused, even if the plan has been changed back since. So is one for other pieces or pipes than the saved ones, whatever its revision's number. A restart or a change of booking doesn't outdate a screen.

### The record
9. Only a head rigger changes the pipes or a booking, and only a show's own company changes its pieces. Hanging, changing or taking down a piece keeps all the others.
10. Two open shows never share a day, not even a changeover day, so no two are ever cleared at once.
11. A closed show never changes, and neither does anything in a show's history.
12. A pipe is never given a name that counts as another's. Names count as the same if they differ only in case, in the kind or number of spaces between words, or in characters that don't show.
13. An undo takes back just the change that it named, and never another with the same number and words. It brings back every piece exactly as it was, and no signature, or else it changes nothing and says why.

### What people read
14. Every printed sheet of a show gives its title and revision, without covering anything, whether it's from the Print button or the browser's own.
15. Every piece's weight is whole and uncovered in its pipe's drawing, at any width from 320 px up, and on paper. Only a piece that's being dragged can pass over one.
16. No name or title, in any script, moves or splits a date or a figure beside it, on any screen or on paper.

## Other rules that a user would notice

### Pipes
- A pipe hangs from 2 to 24 lines, and a limit of 0 takes a line or a pipe out of service.
- A pipe may have a limit of its own, from 0 to 100,000 kg, which is the most that a show may hang on it in all. Blank is none. It's judged and shown as a line's is. A new pipe starts with the last one's lines, but not with its own limit.
- A pipe that an open show uses can't be removed, and its outer lines can't be moved in past either end of one of that show's pieces. Its limits can always be lowered, even if an earlier release saved it with a name that counts as another's, which it may keep.

### Pieces
- Weights are kept to the gram, and positions to the millimeter. A piece's position is its middle. A blank width and a width of 0 are the same, and mean that it hangs from one point. A plan has up to 1,000 pieces.
- A piece is refused if either end is beyond its pipe's outer lines, even by half a millimeter. One that's dragged or nudged stops there. It moves in steps of 5 cm, and nothing is saved until its company says so.
- A pasted list is added to the plan whole or not at all. Each line is one piece, so a cell can't have a line break. Its numbers take a decimal point, and no commas or units. It has a sixth column, "Width (m)", only under all six headings, and every row then has six cells. A row finds its pipe by rule 12, and is refused if two fit.

### Undo
- Anyone from the company who is on an open show can undo its last change, once, until the company next asks for signatures. There's no redo, and with nothing to undo there's no button. A change is one save that hangs, pastes, edits, moves or takes down pieces, unless it saves a piece as it was.
  - Undo asks first, and names the change in the history's words. It's refused if there has been another change by the time of the answer, and the question is withdrawn with a notice if a colleague undoes it or asks for signatures meanwhile.
  - It starts a new revision, and the history says who undid which change. The plan is a draft, sent back with its reason, or asked for, as it was before the change, so one that was signed comes back awaiting signatures.
  - The pieces go back on the pipes as they are now, even if that puts them over a limit. Being able to undo doesn't hold a pipe in place, so an undo is refused while a piece's pipe has been removed or no longer reaches it.

### Signing
- A plan can only be signed once its company has asked, and they can't ask while it's empty or over a limit, or from an outdated screen. After a change of their own they have to ask again, but not after a change to a pipe.
- The two signatures can come in either order. People can sign ahead of load-in, but not after the load-out day.
- Sending a plan back takes a reason and withdraws its signatures, even if it was cleared. The reason stays on the plan until the company asks again.

### Bookings and days
- A show can't be booked, or moved, so that its load-out day has passed. It can always be cut short. Changing a booking leaves its signatures, and the clearance follows the new days at once.
- A fully signed, open show is "Signed, not before load-in" until its load-in day starts, and "Signed, run is over" once its load-out day ends. Neither looks like a clearance. The list, the show's screen and the printout agree, and the last two give the days and the time zone beside the status. A screen that's left open is right within a minute of midnight.
- Closing a show frees its days and can't be undone. Its record keeps the pipes as they were then. If it had all its signatures, it's "Closed, was signed", whatever its days were.

### Screens and printouts
- A percentage is rounded down, or up if the line or pipe is over its limit, so it never contradicts the color. The tightest goes by its exact share of its limit, and not by that percentage. Any load on one that's out of service is tighter than any other. A line wins a tie with any pipe. Of lines that tie, or pipes, the first on the show's screen is named, where pipes run from the audience to the back wall.
- Both drawings show a wide piece to scale, without hiding others. Choosing it names each line that takes any of it, with its share. In the view from above, no percentage covers a piece or another percentage. On a phone, a pipe's drawing gives each piece's whole name. A drawing never scrolls sideways, so where its lines' labels don't fit in one row, they wrap and the lines are numbered.
- A printout only ever draws what's saved, so it leaves out a move that's being tried, and a form or a question that's open.
- Once the list or a show's screen finds that it has lost the server, it says "Can't confirm: no connection" in place of "Cleared to lift", on paper too. Other statuses stay as they were last heard. The warning can't be dismissed, and lasts until the screen is up to date again. A save that has waited 4 seconds for its answer counts as a loss.

### History, people and mail
- A change to a pipe goes in the history of each open show that uses it, with the old and new value of everything that changed, and the position and limit of each line added or removed. A line that's moved is told as one removed and one added. When a piece's kind or width changes, the history gives both the old and the new.
- Only a head rigger changes people's names. Signatures and history keep the name that someone had at the time.
- Disabling a head rigger, or giving them another role, withdraws every unaccepted invitation that they were the last to send. Restoring the rigger doesn't restore those.
- Signers are mailed when a plan starts waiting for them, and the company when it's sent back. The company, the crew and the head riggers are mailed when a show gets all its signatures, with its days, and when it loses them or is closed, even before load-in. They're also mailed when a change of dates starts or ends a clearance. Midnight alone sends nothing. Nobody is mailed about their own step, or before they've accepted their invitation. News of a clearance is dropped if that ends before it's sent. Each mail names its revision and says to go by the plan.
