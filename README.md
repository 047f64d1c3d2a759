# Stage Rigging

A theater's hanging planner. It works out the load on every support line, and gathers the right signatures before a visiting show lifts anything.

1. The **head rigger** describes the pipes, their lines and their limits, invites people, and books a show.
2. Its **touring company** enters or pastes in its lights and scenery, each at a point or spread over a width, and drags them about while watching each line's load. It can undo its last change. Then it asks for signatures.
3. The rigger signs, and so does an **engineer** if any line or pipe is at 80% of its limit or more. Either can send the plan back.
4. The **house crew** sees that it's cleared to lift, from its load-in day to its load-out day, and prints it. Any change cancels that.

[NOTES.md](NOTES.md) has the rules, and any open questions.

## Limits
- The sums treat each span as a simple beam under still loads. They don't cover a pipe's bending, or the force of moving it.
- Each piece is rounded by itself. That puts a line out by up to half a gram for a piece at one point, and by less than a gram for a wide one. So 1,000 wide pieces could put a line just under 1 kg over its limit unseen. A whole pipe's load is exact.
- Head riggers are trusted with limits and roles. One can spare a plan its engineer by raising or removing a limit, or make anyone an engineer, even a second address of their own.
- **A screen can take about 40 seconds to notice that it has lost the server,** if the line dies with no sign. It notices at once if the browser knows that it's offline, and in about 5 seconds if its requests fail. A tab that was in the background or asleep may only start counting when it's shown, and Back shows a screen as it last was until the server answers. Until a screen notices, it says what it last heard.
- **Revision numbers can repeat after an earlier copy of the data is put back, so no earlier printout can then be trusted.** Collect them all, and print again. The same goes for earlier mail. A screen that was left open can't sign, ask for signatures or undo on a different plan that has its number.
- Letters from different alphabets differ even if they look alike, so "LX 1" with a Latin X and with a Cyrillic one can be two pipes.
- The heading on each printed sheet has only been tried in Chromium. It needs a browser that repeats a table's heading on every sheet, which Safari may not, so check a printout from any other.
- There's no quota. Someone who has been invited could flood people's mail or fill the store, until a head rigger disables them.

## Starting it

    TZ=Asia/Tokyo ADMIN_EMAIL=you@example.com ADMIN_PASSWORD=a-long-password stet run --watch

Set TZ to your theater's time zone. Open http://127.0.0.1:8081 and sign in, as the head rigger. With no mail settings, each invitation's link is printed in the terminal. That command and the tests need Node 22.15 or later, and the tests also need Python 3 and Chromium.

    stet prove --thorough && stet test --thorough --scripts    # before each change lands

## What's proved

The proofs are about calls that return. They trust Stet's store, and its server to pass each export the real caller and the arguments that were sent. Three gaps run through them:
- A line is judged by its rounded load, so it can be slightly over its limit unseen (see [Limits](#limits)).
- That a valid step is accepted is proved for signing and for an undo. For any other, including sending a plan back, it's only tested.
- The page never signs a revision or undoes a change until its code for asking about that one has returned yes (site/src/app.stet, which trusts Stet's experimental model of a page). But that the question is shown, says the right thing and takes no for an answer is only tested.

**Loads** (share/loads.stet, share/spreading.stet and share/readings.stet)
- A weight at one point goes to its two neighboring lines in proportion, to the nearest gram, and the nearer never takes less.
- A wide piece's shares add up to exactly its weight. None is negative, each is less than a gram from its exact share, and their running total from stage left is the exact one to the nearest gram, halves up.
- Each line's load is the sum of its shares, and a pipe's loads add up to exactly the weight on it.
- The figures that are worked out for a signer have every line, with that load and its own limit, and those add up to the weight hung. They also have every pipe that has a limit, with that and its whole load. A margin is the limit less the load, and says "over" just when the line or pipe is. A percentage is rounded down, or up if it's over, and never contradicts whether it's close or over.
- No line or pipe uses more of its limit than the one that's named the tightest, and that one is close or over just when the plan is. A pipe is only named if it's tighter than every line. That the first is named in any other tie is only tested.
- Writing those numbers as text, and putting each in its place on the page, is only tested.

**Plans** (src/pipes.stet, src/pieces.stet and src/rules.stet)
- A pipe is saved with just the lines and limits that were sent, including its own.
- No mutation gives a pipe a name that counts as another's. Which names count as the same (share/words.stet) is only tested, and so is that any other name is accepted.
- Hanging, changing or taking down pieces saves just what was sent, and keeps every other piece where it was. Pieces go by their ids. **That no two in a plan share an id isn't proved, but is checked on every save.**
- No mutation can leave a plan with a pipe twice, or an open show's plan with a pipe that isn't as the theater has it now. So a signed, open show is within today's limits. Both rules are also checked on every save, and on the plans that are already saved when a new release starts.

**Signatures** (src/plan.stet, src/approvals.stet and src/shows.stet)
- No signed plan has a line or a pipe over its limit, or one account's signature twice. A plan has all its signatures exactly when the rigger has signed, and the engineer too unless every loaded line and pipe is under 80% of any limit that it has.
- A signature is refused if it names any revision but the saved one, by its number or by the fingerprint of its pieces and pipes. So is one that comes after the load-out day, and a refusal changes nothing. That's proved of the one export that signs today. Nothing stops a new one from signing without those checks. **That different plans have different fingerprints is only tested,** and rests on SHA-256.
- Otherwise, a signature that an open show's plan is waiting for is accepted from anyone in that role who hasn't signed it.
- A request for signatures is only taken on the saved revision, by number and fingerprint. Sending a plan back leaves it unsigned at a later revision.
- Each show that's listed has the status that its saved plan and booking give today, and that plan's weight and tightest line or pipe. That none is left off the list is only tested.
- A screen is sent a revision's number and fingerprint together with that revision's pieces, pipes, status and signers, and whether the show is closed. That the page signs the revision that it has drawn is only tested.

**Undo** (src/pieces.stet, src/undo.stet and src/rules.stet)
- Each change to the pieces saves the plan from just before it, and that's all that an undo can go back to. It's dropped at the next change to the pieces, or when the company asks for signatures.
- An undo puts back just those pieces, each on its pipe, in a later revision with no signatures and nothing more to undo. If the company had asked for signatures, it needn't ask again. Otherwise the plan stays a draft, or sent back. No pipe and no other plan changes.
- An undo that names any change but the last, by its number, words and fingerprint, is refused, and a refusal changes nothing. One that names it is accepted exactly when it's from the company of an open show, and every piece's pipe is still there and reaches it.
- Who sees the button, and the words of the refusals and the history, are only tested. So is that a comment or a change to a pipe leaves the undo in place.

**Clearance** (src/show.stet)
- A show is cleared to lift exactly when it's open, has all its signatures, and today is one of its days. With all its signatures, an open show is "not before load-in" on just the earlier days, and "run is over" on just the later ones.
- Two shows whose bookings don't clash are never cleared on the same day, and no mutation saves a booking that clashes.
- Telling which day it is from the clock and the time zone is only tested, here and in every other claim. So are the words and colors of each status, and keeping an open screen right at midnight and in an outage.

**Every mutation** (src/state.stet and src/rules.stet)
- A change to a plan's pieces, or to its copy of a pipe, starts a later revision with no signatures. That includes a width, and a pipe's own limit.
- People sign only under their own account and role. That the name on a signature is theirs is only tested.
- Only a show's company changes its pieces or asks for signatures, and only a rigger or an engineer sends a plan back. Only a head rigger changes a pipe or a booking.
- No booking gives two open shows the same day. No show is booked, or given a new day, with its load-out day in the past.
- A closed show's booking, plan and history never change, and no event in a history is edited or removed.

**Privacy** (src/access.stet, src/main.stet and src/privacy.stet)
- Someone from a touring company can open a saved plan or its history only if they're on that show.
- Another show's title, company, dates and team make no difference to any reply or refusal that they get. That's proved for the six queries and eight mutations in src/privacy.stet, which today are their only ways to reach the saved data. The proof leaves out timing, mail, and a mutation that copied a booking to where they could read it later. The last two are tested.

## What's only tested

All the rest: that what's typed is what's sent, the page, its drawings and its printout, pasting, the history's words, mail and accounts. The tests include outdated screens, an earlier copy of the data put back under each kind of decision, a signature racing each kind of change, an undo racing a change or another undo, random runs of changes and undos, lost replies, crashes, a mail outage, each end of every day in a run, four ways to lose the server, an invitation racing its sender's dismissal, strangers who call the server directly, a slow model that cuts wide pieces into slices, the drawings and their weights measured at eight sizes, names that run from right to left on each screen, each sheet of a PDF, data from before the rule about pipes' names, and a plan of the largest size. Two rules about people are checked on every save: that only a head rigger sets someone else's name, and that each recorded invitation's sender is still a head rigger.

That a plan saved before widths and pipes' own limits opens with its signatures was tried by hand, on the earlier build's data. Stet checks that the old types can be read, but couldn't prove that every old plan still passes `Plan`'s `where`.

That a plan saved before Undo opens as it was, with nothing to undo, was also tried by hand. The release before Undo won't start on data that has a change to undo, unless it's told to drop those.

## Reading the code

Start with share/loads.stet and share/spreading.stet for the sums, src/plan.stet for the signatures, src/show.stet for when a show is cleared, and src/access.stet for who may do what. The server is in src/, the page is in site/src/, and both use share/.

The page uses Stet's look, data table, dialogs, menus, tabs, toasts, tooltips, icons and MultiSelect. It leaves out three parts that might seem to fit:
- extra/sortable puts rows in order, but a piece is dragged to a distance along its pipe.
- extra/zoomable would take the drag and the arrow keys that move a piece. The drawings reflow for a phone instead.
- widgets/shortcuts is for a whole screen's commands, and the only keys here move the piece that has the focus.

## Putting it online
Stet's pages are experimental, and `stet doc KNOWN.pages` lists their known bugs.

For a hosting service, run `stet release --verify --target x86_64-linux-gnu` and then `stet deploy docker`, which adds a Dockerfile and out/backup. Ship everything in out/, and give it these settings. `stet doc DEPLOY BACKUPS` has the rest.
- HOST=0.0.0.0 serves other machines, and PORT is 8080 by default. HOSTS lists the names that people call it by, separated by commas, such as notes.example.com or a router's nas.lan or nas.fritz.box. The server refuses any other, apart from an address or a local name such as localhost.
- STET_BEHIND_PROXY=https says that a proxy in front of it handles TLS. With no proxy, as on a local network, set it to `none`. Passwords and cookies then travel unencrypted.
- DATA is the folder that it saves in, which has to be on a disk that lasts. After the first start, set DATA_THERE=1, so that it won't start empty if that disk is missing. Back it up with `out/backup --from FOLDER --to NEW_FOLDER`, and never with cp. Before you put one back, see [Limits](#limits).
- **TZ is the theater's time zone,** such as TZ=Asia/Tokyo, and decides when each day begins. It's read at each start. Without it the machine's own zone is used, which in a container is usually UTC. A name needs its file in /usr/share/zoneinfo, or the server won't start. A POSIX rule needs none, as in TZ=JST-9 or TZ=CET-1CEST,M3.5.0,M10.5.0/3.
- ADMIN_EMAIL and ADMIN_PASSWORD add a head rigger. Use an address that's yours, since its mail can reset the password. If no head rigger can sign in, a new address adds another. Head riggers can demote or disable each other, which withdraws the leaver's unaccepted invitations. Any from a release that didn't record senders have to be withdrawn by hand, under People.
- SMTP is the mail relay's HOST:PORT, and SMTP_LOGIN is user:password@HOST if it needs a login. MAIL_FROM is the sender's address, and SITE_URL is where a mail's links lead.
