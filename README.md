# Stage Rigging

Stage Rigging is a web app for a theater that takes in touring shows. It works out the load on every line that holds up an overhead pipe, and it gathers the right signatures before a show lifts anything.

The **head rigger** describes the pipes and books each show. The show's **touring company** enters its lights and scenery, and asks for signatures. The head rigger signs every plan, and an **engineer** also signs if any line or pipe is at 80% of its limit or more. The **house crew** then sees that the show is cleared to lift, from its load-in day to its load-out day. Any change to the plan cancels the signatures.

## Starting it

You need Stet, and Node 22.15 or later. Run this in the project's folder, with your theater's time zone as TZ:

    TZ=Asia/Tokyo ADMIN_EMAIL=you@example.com ADMIN_PASSWORD=a-long-password stet run

When it says "ready", open http://127.0.0.1:8080 and sign in with that email and password. You are now the head rigger of an empty theater. No mail is sent yet, and each is printed in the terminal instead.

## Your first show

In this example you play three people in turn. To change between them, choose **Sign out** from the menu at the top right.

1. **Describe a pipe.** Under **Pipes**, choose **Add a pipe**. Name it `Truss`, put it `2` m upstage, and leave its own limit blank. Choose **Add a line** so that it has three. Give them the positions `-4`, `0` and `4`, and a limit of `100` each, and choose **Add pipe**. Positions are in meters from the center line, and a minus means stage right.
2. **Invite two people.** Under **People**, choose **Invite someone**. Invite `Ann` at `ann@example.com` with the role Touring company, and then `Eli` at `eli@example.com` as an Engineer. The terminal prints a link for each of them.
3. **Book the show.** Under **Shows**, choose **Book a show**. Give it the title `Tempest` and the company `Island Players`, and make today in the theater both its load-in and its load-out. Pick Ann under **Their people**, and choose **Book it**.
4. **Hang the pieces, as Ann.** Open Ann's link, set a password, and sign in with it. Open Tempest, choose **Paste a list**, paste these two rows, and choose **Hang them all**. Each row has a name, a kind, a weight in kilograms, a pipe and a position.

       Spot, light, 20, Truss, -3
       Moon, scenery, 100, Truss, 1

   Each weight is divided between the line on either side of it, and the nearer line takes more. You should see these loads, which add up to the 120 kg that's hung:

   | Line | From Spot | From Moon | Load | Share of its limit |
   |-|-|-|-|-|
   | 1, at 4 m stage right | 15 kg | | **15 kg** | 15% |
   | 2, at center | 5 kg | 75 kg | **80 kg** | 80% |
   | 3, at 4 m stage left | | 25 kg | **25 kg** | 25% |

5. **Ask for signatures.** Ann chooses **Ask for signatures**, and the show says "Awaiting signatures".
6. **Sign as the head rigger.** Sign in as yourself, open Tempest, and choose **Sign as head rigger** and then **Sign it**. The show is still waiting, because line 2 is at 80%.
7. **Sign as Eli.** Open Eli's link, set a password, and sign in with it. Open Tempest, and choose **Sign as engineer** and then **Sign it**. The show now says **"Cleared to lift"**, and **Print** gives the crew its plan.

[NOTES.md](NOTES.md) has the rest of the rules, such as those for wide pieces, Undo and mail.

## Limits that a rigger has to know

- **The sums are for still loads,** and treat each span as a simple beam. They don't cover a pipe's bending, or the force of moving it. A line's limit is what a show may add to it, so first take off the pipe, the hardware and any allowance for movement.
- **A wide piece's weight is taken to lie evenly along it.** If scenery hangs from a few pick points, enter a piece for each.
- **Rounding can hide a slight overload.** It puts a line out by up to half a gram for each piece at one point, and by less than a gram for each wide one. So 1,000 wide pieces could put a line just under 1 kg over its limit unseen. A whole pipe's load is exact.
- **Head riggers are trusted with limits and roles.** One can spare a plan its engineer by raising or removing a limit, or make anyone an engineer, even a second address of their own.
- **A signature stays if its signer is disabled or given another role.** If you no longer trust it, send the plan back.
- **A screen can say "Cleared to lift" for about 40 seconds after it has lost the server,** if the connection dies with no sign. It notices at once if the browser knows that it's offline, and in about 5 seconds if its requests fail. A tab that was in the background or asleep may only start counting when it's shown, and Back shows a screen as it last was until the server answers. Don't go by a screen that asks to be reloaded.
- **Go by the plan, and never by a mail.** Mails can arrive out of order, and if the relay refuses one for good, only the server's log says so.
- **If an earlier copy of the data is put back, no earlier printout or mail can be trusted,** because revision numbers then repeat. Collect the printouts, and print again.
- **Print with the Print button.** The browser's own Print gives only the tab that's showing, which may be one page of a table. Only Chromium has been tried, so check that any other browser puts the title and revision on every sheet.
- **Undo can't bring pieces back once their pipe has been removed,** even if another like it is added. It puts them back under today's limits, and the history leaves out any change to a pipe that the plan wasn't using at the time.
- The time beside a signature is in the reader's time zone, though a show's days are in the theater's.
- Letters from different alphabets differ even if they look alike, so "LX 1" with a Latin X and with a Cyrillic one can be two pipes.
- There's no quota, so someone who has been invited could flood people's mail or fill the store, until a head rigger disables them.

## What's proved

Stet's prover has shown that these rules hold in every call that returns. It trusts Stet's store and server, and judges a line by its rounded load.

- **Loads.** A weight at one point goes to its two neighboring lines in proportion, to the nearest gram. Each of a wide piece's shares is less than a gram from exact. A pipe's loads add up to exactly the weight on it.
- **Figures.** Those that are worked out for a signer have every line, and every pipe that has a limit. No margin or percentage contradicts whether one is over, and none is tighter than the one that's named the tightest.
- **Limits.** No signed plan has a line or a pipe over its limit, and an open show is judged by the pipes as they are now.
- **Clearance.** A show is cleared to lift exactly when it's open, today is one of its days, and it has the rigger's signature and any engineer's that it needs. No booking gives two open shows the same day.
- **Changes.** Pipes and pieces are saved just as they were sent, and every other piece stays where it was. Any change to a plan's pieces or pipes cancels its signatures. A closed show never changes, and nor does any event in a history.
- **Outdated screens.** A signature is refused unless it has the saved revision's number and fingerprint, which is a hash of its pieces and pipes. It's also refused after the load-out day. That's proved of the one call that signs today, and a new one could leave those checks out.
- **Undo.** It puts back just the pieces from before the company's last change, with no signatures. It's refused if it names any other change.
- **Roles.** People sign only under their own account and role, and no account signs a plan twice. Only a show's company changes its pieces or asks for signatures, and only a head rigger changes a pipe or a booking.
- **Privacy.** A company can open only its own plans and histories. Another show's booking makes no difference to any reply or refusal that it gets from today's calls.
- **Asking first.** The page never signs or undoes until its code for asking has returned yes. This trusts Stet's experimental model of a page.

## What's only tested

- **The rest of the page** is only tested. That covers whether it sends what was typed and signs what it drew, and how it shows figures, statuses and questions. The drawings are measured at ten sizes, and printouts are read back from real PDFs.
- **Telling which day it is** from the clock and the time zone is only tested. So is keeping an open screen right at midnight, and when it loses the server.
- **That different plans have different fingerprints** is only tested, and rests on SHA-256.
- **That a valid step is accepted** is only tested, apart from a signature and an undo.
- **Mail, accounts and the history's words** are only tested, and so is that mail tells one company nothing of another. Nothing checks whether a reply's timing does.
- Tests alone check which pipes' names count as the same, that no show is left off the list, and that the name on a signature is the signer's.
- Three rules aren't proved, but are checked on every save. No two pieces in a plan share an id, only a head rigger sets someone else's name, and each recorded invitation's sender is still a head rigger.
- Stet checks that earlier releases' data can still be read. That their signed plans still open is tested on one release's data, and was tried by hand on others.

The tests also race signatures against changes, crash the server, lose replies, and call it as strangers would. They need Python 3 and Chromium. This runs the proofs and the tests:

    stet prove --thorough && stet test --thorough --scripts

## Putting it online

Stet's pages are experimental, and `stet doc KNOWN.pages` lists their known bugs.

For a hosting service, run `stet release --verify --target x86_64-linux-gnu` and then `stet deploy docker`, which adds a Dockerfile and out/backup. Ship everything in out/, and give it these settings. `stet doc DEPLOY BACKUPS` has the rest.
- HOST=0.0.0.0 serves other machines, and PORT is 8080 by default. HOSTS lists the names that people call it by, separated by commas, such as notes.example.com or a router's nas.lan or nas.fritz.box. The server refuses any other, apart from an address or a local name such as localhost.
- STET_BEHIND_PROXY=https says that a proxy in front of it handles TLS. With no proxy, as on a local network, set it to `none`. Passwords and cookies then travel unencrypted.
- DATA is the folder that it saves in, which has to be on a disk that lasts. After the first start, set DATA_THERE=1, so that it won't start empty if that disk is missing. Back it up with `out/backup --from FOLDER --to NEW_FOLDER`, and never with cp. Before you put one back, see [the limits](#limits-that-a-rigger-has-to-know).
- **TZ is the theater's time zone,** such as TZ=Asia/Tokyo, and decides when each day begins. It's read at each start. Without it the machine's own zone is used, which in a container is usually UTC. A name needs its file in /usr/share/zoneinfo, or the server won't start. A POSIX rule needs none, as in TZ=JST-9 or TZ=CET-1CEST,M3.5.0,M10.5.0/3.
- ADMIN_EMAIL and ADMIN_PASSWORD add a head rigger. Use an address that's yours, since its mail can reset the password. If no head rigger can sign in, a new address adds another. Head riggers can demote or disable each other, which withdraws the leaver's unaccepted invitations. Any from a release that didn't record senders have to be withdrawn by hand, under People.
- SMTP is the mail relay's HOST:PORT, and SMTP_LOGIN is user:password@HOST if it needs a login. MAIL_FROM is the sender's address, and SITE_URL is where a mail's links lead.

The release before Undo won't start on data that has a change to undo, unless it's told to drop those.

## Reading the code

The server is in src/, the page is in site/src/, and both use share/. [AGENTS.md](AGENTS.md) says where to start, and where each rule is tested.

The page uses Stet's look, data table, dialogs, menus, tabs, toasts, tooltips, icons and MultiSelect. It leaves out three parts that might seem to fit:
- extra/sortable puts rows in order, but a piece is dragged to a distance along its pipe.
- extra/zoomable would take the drag and the arrow keys that move a piece. The drawings reflow for a phone instead.
- widgets/shortcuts is for a whole screen's commands, and the only keys here move the piece that has the focus.
