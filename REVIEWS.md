# Reviews

Bugs 1, 2, 3 and 5 have since been fixed, and so has the order of the suggestions in "Add a trainee". The owner has settled the question about last time, and has left the other findings as they are.

## 2027-01-09, at 2423f76
I used the built server with Chromium, and scenes that aren't committed. I found two bugs, both narrow. I found no leak of a repeat or a reference beyond the gaps below, and no wrong verdict.

### Bugs
**1. A correction that was typed for one stage can be saved to another, with no warning.**
- *Input.* Add Kraft with reference B and no reasons, and hold a session with it. Record a change from now, again with B and no reasons. In one tab, edit Kraft and choose E. The dialog says "This corrects the reference and reasons of stage 2 only". That tab goes offline, and she takes the change back in another. She presses Save in the first, which then comes back online. It also happens with no outage, if Save comes just after the take-back.
- *Right answer.* The save is refused, and stage 1 stays B, since the dialog promised to correct stage 2 only. It's refused like that when the two stages have different references.
- *What it did.* The dialog closed with no notice, and stage 1 became E. The open course's key then had E for the session that was over, so its grades would be judged against E.
- It goes the other way too. An edit to A that was typed for stage 1, and saved just after such a change was recorded, left stage 1 as B and made stage 2 A.

**2. Wide tables lose their last columns on paper, with no sign of it.**
- *Input.* Hold a course of 20 sessions, of which the first has 30 bales. In Chromium, print on upright A4 the course's page with the key shown, and session 1's page.
- *Right answer.* The key has all 20 sessions, and the Grades table has all 30 bales. NOTES.md says that a table has all of its rows on paper, and AGENTS.md that it's printed whole.
- *What it did.* The key stopped at session 16, and the Grades table after 23 bales. The rest is on no sheet. Ten sessions and 16 bales printed whole, and so did the class's results.

### For the owner to decide
I saw each of these. README.md or NOTES.md already names the last four.
- **Any buyer can take an invited trainee off a colleague's course.** Meg puts Cy on her course before he has accepted. Ida chooses "Withdraw invitation" under People, and he's gone from Meg's list with no notice. If the course has closed, his row goes from its results, though he had no grades. Ida can also rename him, by inviting him again.
- **Two trainees can have one name, even in closed results.** Bo renamed himself Ann after the close. The results and the list of trainees then had two Anns, with nothing to say who was who.
- **A trainee and a buyer can read different last times.** After Summer with Meg and then a course with Ida, the trainee's report had Summer, and Ida's copy had no line. The ticket wants the line "as they see it and as I see it". This is the open question in NOTES.md.
- **Setting the clock back can swap last time for good.** Spring closed, the clock went back an hour, and Summer ran and closed within that hour. Spring's report then had Summer as last time, and Summer's had none.
- **A sealed score can give a reference away.** Ann gave Cartons C, C in Spring, and was moved to Summer, which had only Cartons. She gave C, C there too, and it closed. Back on Spring, she could read "1.00 below" and "2 below", so Cartons is B.
- **Disabling a buyer strands her trainees.** Her open course is refused even to an admin, and their results from her earlier courses stay sealed.

### What else I tried
- A visitor, a trainee and a colleague asking for an open course's key, warnings and results. All were refused.
- Three closes at once, double presses, a lost reply, grading offline, and a session or a course ending under an open form.
- Killing the server, and setting its clock back across restarts around a change. The results and the stages held.
- All 900 numbers, as two sessions of 450 and as 900 sessions of one sample, with three trainees. Each screen opened within a second.
- The page's proved rule about repeats, with numbers left out and counted again, a change, and taking that back after the close.
- Names with markup, Arabic, a line break or a NUL, and one that looks like a stage's label. None broke a screen. A course name of 80 letters with no space makes several screens scroll sideways on a phone.

## 2027-01-09, a second look, at b032e6e
I looked where the review above didn't, with the built server, Chromium and two earlier builds. I found three small bugs, and numbered them after its two, which I didn't try again. I found no wrong verdict and no lost grade.

### Bugs
**3. Two samples can have names that look exactly alike.**
- *Input.* On the Samples page add "Old News", and then "Old News" with two spaces between the words. Lay out one in session 1, and the other in session 2.
- *Right answer.* The second name is refused, as "old news" with a space after it is. NOTES.md says that a buyer's samples have different names, and the name is all that she has to find a bale by when she ties its tag on.
- *What it did.* Both were added, and both read "Old News" on the Samples page. For session 2, the floor said that Old News was out for the first time, and the shelf beside it said that Old News had been out once. The class's results had two rows called "Old News".

**4. Editing a sample still rewrites the key of a course that an early build closed.**
- *Input.* With the build at 34a7fec, lay out Office, whose reference is A, in just one session. Leave its number out, and close the course. Start today's build on that data, and edit Office to the name Ledger and reference E. Show the closed course's key.
- *Right answer.* It still has Office and A. NOTES.md says that a closed course keeps the names and references that it closed with, "even for a bale that was left out", and makes no exception for older courses.
- *What it did.* The key had Ledger and E for that number. The results didn't change. A course that was closed by the build at 994ca00 kept Office and A.

**5. The class's map cuts a long name off, on paper and on a phone.**
- *Input.* Close a course that has María José Rodríguez de la Fuente, who is steady and 2.00 below, and another María who gets a verdict. Print the results on upright A4, or open them 390 pixels wide.
- *Right answer.* Her name is whole, or is left off and counted, as NOTES.md says of a name that has no room.
- *What it did.* It ran off the left edge, and the paper had "ía José Rodríguez de la Fuente". On a wide screen it ran into the group beside the map. The tables had it whole.

### For the owner to decide
- **Someone who is taken off a course with only notes can read its references, and come back.** Ann wrote a note in Summer's first session, and gave no grade. Once she was taken off, her Spring results were unsealed, with the references of the same samples. She was put back, and graded them in that same session. Rule 1 allows this, since it only seals for someone who has grades.
- **Typing a trainee's whole name and pressing Enter can add someone else.** "Ann" and Enter put Joanna on the course, and not Ann. Joanna's account was the older one. The list of trainees does show who was added.
- **A lean that's halfway between two hundredths can be rounded down.** 66 steps over 80 grades read "0.82 above", though a gap's half is rounded up. No verdict depends on it.

### What else I tried
- Eight courses of 60 trainees, 30 of them grading at once, with changes, skipped bales and left-out numbers. I compared all 480 rows of the Trainees table, last time included, with a separate model in exact fractions. They agreed, apart from two leans that were rounded as above. A shelf of 600 samples opened and searched within a second.
- Upgrading the data of both earlier builds in the middle of a session, with their pages still open. Grading went on, a change could be dated from an old session, and last time was right. The old builds then refused to start on the new data.
- A shared computer: signing out in another tab, Back, and a trainee signing in next. Also a buyer who is demoted, disabled or changes her password with her samples or key on the screen. None of them could be seen afterward.
- Results that were open, or were reached by Back while offline, as the next course began. Neither showed a reference. A trainee's open page was sent nothing when a change was recorded, a bale was laid out or a number was left out.
- A buyer inviting or withdrawing someone of her own rank or above, or inviting an address that's in use. Also a disabled person's link, and an ADMIN_EMAIL that's a trainee's. All were refused.
- Typing while a slow save runs, closing a course that an open "Record a change" names, odd counts for "Pick for me", a shelf that shrinks under its second page, odd addresses, ten tabs at once, printed tags, and the draw across restarts.
