# Reviews

## 2027-01-08, of 11dc706 (a second look after Undo)

Since mended: both bugs, signing after older data is put back, the sheets with no revision, and, from the review below, pipes' names that read the same.

**I found two bugs, both in how figures are shown.** No load, status or saved piece was wrong. I looked where the review below didn't, on the built server and in Chromium:
- Mail through an SMTP relay of my own: odd titles and addresses, refused and deferred readers among good ones, a relay that hangs, and a kill while sending.
- Data from four earlier releases, with signed plans, invitations and waiting letters, and going back a release.
- A data file that's cut short, damaged, linked or unable to grow, two servers on one folder, and 11 values of TZ.
- 1,500 shows of 300 pieces, and 1,500 people. No call that I timed took half a second.
- Losing a show, a role or an account with its screen open, nine tabs, a frozen tab, and Back.
- The forms for pipes, bookings and invitations, double clicks, dragging by touch, drawings from 390 to 1,920 px, and the printout's pages.

I didn't try a relay with TLS or a login. Nor did I try out/backup, since `stet deploy docker` needs a tool that this copy of Stet lacks.

### Bugs
1. **A pipe's drawing can hide the first digits of a piece's weight, so that it reads as a much lighter one.**
   - **Input:** Cyc has five 150 kg lines, at -7.5, -3.75, 0, 3.75 and 7.5 m. Paste these two rows in this order, and open Loads in a window 1,100 px wide. Each piece is 250 lb.

         Wall A, scenery, 113.398, Cyc, 2.55
         Wall B, scenery, 113.398, Cyc, 1.2

   - **Right answer:** both read "113.398 kg". That's what was entered, and a cleared plan "may go up exactly as it's drawn".
   - **What it did:** Wall B's weight covers the start of Wall A's, which reads "13.398 kg". At 1,024 px it reads ".3.398 kg", and on A4 half of its first digit is gone. At 1,040 px, with pieces 1.4 m apart, 181.44 kg read as "81.44 kg" and 1,250.5 kg as ",250.5 kg". The lines' loads and the printed checklist were right, and the two walls didn't overlap at 390, 768, 820, 1,180, 1,280 or 1,920 px.
2. **A company's name in Hebrew breaks up the dates under a show's title.** This one is minor.
   - **Input:** book a show from 8 to 10 January 2027 for the company "בת שבע", and open it in a browser that's set to British English.
   - **Right answer:** the name, and then "· 8 Jan – 10 Jan 2027", since those are the days that were booked.
   - **What it did:** from left to right, it shows "8 ·", the name, and then "Jan – 10 Jan 2027". The dates beside the status were right.

### For the owner to decide
I saw each of these, and it could hurt someone. README.md or NOTES.md names the first three.
1. **A dismissed head rigger can get back in by an old invitation.** On the release at 60b4572, a rigger invited another address as a head rigger. After the upgrade they were disabled, but the link still worked, and gave that role. This needs a link that hasn't expired, and they last a week.
2. **The crew's last mail can say that an overloaded show "has all its signatures".** The relay was slow to take that mail, the company hung 900 kg meanwhile, and "is no longer cleared to lift" arrived first.
3. **One person can give both signatures.** A head rigger invited a second address of their own as an engineer, and cleared a plan that needed one.
4. **Putting back older data reuses revision numbers.** A rigger was offline, with the question open for revision 2, which hung 10 kg. I put back an earlier copy of the data folder, and the company made a new revision 2, of 115 kg. "Sign it" then signed that. The copy was of a stopped server, and not from out/backup, which may sign everyone out.

### Smaller things, which I don't count as bugs
- A signature's time is in the reader's time zone, and doesn't say so. Under "Time zone: Asia/Tokyo", one from 22:00 there read "5:00 AM" in Los Angeles.
- Only a printout's first page gives its revision, so the drawings from two revisions could be mixed up.
- Searching the pieces for "1 kg" or "center" finds nothing, though the table has those words.
- A comment that's half typed is lost by looking at another of the show's tabs.
- If the relay refuses a mail for good, even "is no longer cleared to lift", only the server's log says so.

## 2027-01-08, of fe0bde4 (after Undo)

**I found no bug.** I tried the built server, both directly and in Chromium:
- 2,500 random steps by five people (changes, undos, requests, signatures, a pipe's limit and kills), checked against exact fractions and a separate model of Undo.
- Three undos at once, an undo repeated after a restart, one answered offline and overtaken, and undos by the house, another company and a stranger.
- A colleague's change under an open form, question, ticked row or dragged piece, and two riggers editing one pipe's lines.
- 20 odd pastes, odd numbers in English and German, odd titles, the year 9999, and restarts with other values of ADMIN_EMAIL.
- A cleared screen through midnight, a killed server and a frozen one. Printing from each tab, and Undo at 320 px.
- 1,000 pieces, on one pipe and on 60, with 24 lines each. The screen opened in 2 to 5 seconds, and a PDF took 25 to 39.

I didn't try a real mail relay, or data from an earlier release.

### For the owner to decide
README.md or NOTES.md names each of these gaps. I saw each one, and it could hurt someone.
1. **A wrong take-down can still be lost for good.** The company takes down all that's on Cyc, and a rigger removes Cyc, with no warning. Undo is then refused, even after an identical Cyc is added, and the history says only "took down 2 pieces (200 kg in all)".
2. **An undo can bring back another status, and the history may not say why.** The company takes down all 200 kg of a plan that's awaiting signatures, and a rigger gives Cyc a limit of 100 kg. Undo gives "Over a limit". The pipe's change isn't in the show's history, since the plan didn't use Cyc just then. A cleared plan that's changed and undone also has to be signed again.
3. **A screen went on saying "Cleared to lift" for 34 seconds** after the server froze.
4. **One rigger can clear a plan that needed an engineer.** Raising a fully loaded line's limit from 100 to 126 kg, and then signing, cleared it.
5. **A signature outlasts its signer.** A show stayed cleared after its engineer was disabled.
6. **Rounding can clear a line that's slightly over.** 1,000 pieces of 1.004 kg, 1 m along a 10 m span, put 100.4 kg on the far line. Against a limit of 100 kg, that's counted as 100 kg, and was cleared.

### Smaller things, which I don't count as bugs
- "LX 1" is accepted as a pipe's name beside the same with two spaces. Both read "LX 1" under Pipes and in a piece's form.
- The browser's own Print, from the Pieces tab, gives "Cleared to lift" over just one page of the table ("1–25 of 39"), with no drawings. The Print button gives the whole plan.
- If a signer's screen stays open through a change and its undo, their first signature is refused with "this has changed since you opened it", though the question named the current revision. The second is taken.
- After the load-out day, an undo still mails the rigger "is waiting for your signature", which they can't give.
- On a phone, a long name with no spaces runs off the side of Undo's question.
