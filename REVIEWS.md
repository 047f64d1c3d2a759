# Reviews

## 2027-01-08, of fe0bde4 (after Undo)

**I found no bug.** I tried the built server, both directly and in Chromium:
- 2,500 random steps by five people (changes, undos, requests, signatures, a pipe's limit and kills), checked against exact fractions and a separate model of Undo.
- Three undos at once, an undo repeated after a restart, one answered offline and overtaken, and undos by the house, another company and a stranger.
- A colleague's change under an open form, question, ticked row or dragged piece, and two riggers editing one pipe's lines.
- 20 odd pastes, odd numbers in English and German, odd titles, the year 9999, and restarts with other values of ADMIN_EMAIL.
- A cleared screen through midnight, a killed server and a frozen one. Printing from each tab, and Undo at 320 px.
- 1,000 pieces, on one pipe and on 60, with 24 lines each. The screen opened in 2 to 5 seconds, and a PDF took 25 to 39.

I didn't try a real mail relay, or data from an earlier release.

### For the owner to decide
README.md or NOTES.md names each of these gaps. I saw each one, and it could hurt someone.
1. **A wrong take-down can still be lost for good.** The company takes down all that's on Cyc, and a rigger removes Cyc, with no warning. Undo is then refused, even after an identical Cyc is added, and the history says only "took down 2 pieces (200 kg in all)".
2. **An undo can bring back another status, and the history may not say why.** The company takes down all 200 kg of a plan that's awaiting signatures, and a rigger gives Cyc a limit of 100 kg. Undo gives "Over a limit". The pipe's change isn't in the show's history, since the plan didn't use Cyc just then. A cleared plan that's changed and undone also has to be signed again.
3. **A screen went on saying "Cleared to lift" for 34 seconds** after the server froze.
4. **One rigger can clear a plan that needed an engineer.** Raising a fully loaded line's limit from 100 to 126 kg, and then signing, cleared it.
5. **A signature outlasts its signer.** A show stayed cleared after its engineer was disabled.
6. **Rounding can clear a line that's slightly over.** 1,000 pieces of 1.004 kg, 1 m along a 10 m span, put 100.4 kg on the far line. Against a limit of 100 kg, that's counted as 100 kg, and was cleared.

### Smaller things, which I don't count as bugs
- "LX 1" is accepted as a pipe's name beside the same with two spaces. Both read "LX 1" under Pipes and in a piece's form.
- The browser's own Print, from the Pieces tab, gives "Cleared to lift" over just one page of the table ("1–25 of 39"), with no drawings. The Print button gives the whole plan.
- If a signer's screen stays open through a change and its undo, their first signature is refused with "this has changed since you opened it", though the question named the current revision. The second is taken.
- After the load-out day, an undo still mails the rigger "is waiting for your signature", which they can't give.
- On a phone, a long name with no spaces runs off the side of Undo's question.
