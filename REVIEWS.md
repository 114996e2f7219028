# Reviews

## 2027-01-09, at 2423f76
I used the built server with Chromium, and scenes that aren't committed. I found two bugs, both narrow. I found no leak of a repeat or a reference beyond the gaps below, and no wrong verdict.

### Bugs
**1. A correction that was typed for one stage can be saved to another, with no warning.**
- *Input.* Add Kraft with reference B and no reasons, and hold a session with it. Record a change from now, again with B and no reasons. In one tab, edit Kraft and choose E. The dialog says "This corrects the reference and reasons of stage 2 only". That tab goes offline, and she takes the change back in another. She presses Save in the first, which then comes back online. It also happens with no outage, if Save comes just after the take-back.
- *Right answer.* The save is refused, and stage 1 stays B, since the dialog promised to correct stage 2 only. It's refused like that when the two stages have different references.
- *What it did.* The dialog closed with no notice, and stage 1 became E. The open course's key then had E for the session that was over, so its grades would be judged against E.
- It goes the other way too. An edit to A that was typed for stage 1, and saved just after such a change was recorded, left stage 1 as B and made stage 2 A.

**2. Wide tables lose their last columns on paper, with no sign of it.**
- *Input.* Hold a course of 20 sessions, of which the first has 30 bales. In Chromium, print on upright A4 the course's page with the key shown, and session 1's page.
- *Right answer.* The key has all 20 sessions, and the Grades table has all 30 bales. NOTES.md says that a table has all of its rows on paper, and AGENTS.md that it's printed whole.
- *What it did.* The key stopped at session 16, and the Grades table after 23 bales. The rest is on no sheet. Ten sessions and 16 bales printed whole, and so did the class's results.

### For the owner to decide
I saw each of these. README.md or NOTES.md already names the last four.
- **Any buyer can take an invited trainee off a colleague's course.** Meg puts Cy on her course before he has accepted. Ida chooses "Withdraw invitation" under People, and he's gone from Meg's list with no notice. If the course has closed, his row goes from its results, though he had no grades. Ida can also rename him, by inviting him again.
- **Two trainees can have one name, even in closed results.** Bo renamed himself Ann after the close. The results and the list of trainees then had two Anns, with nothing to say who was who.
- **A trainee and a buyer can read different last times.** After Summer with Meg and then a course with Ida, the trainee's report had Summer, and Ida's copy had no line. The ticket wants the line "as they see it and as I see it". This is the open question in NOTES.md.
- **Setting the clock back can swap last time for good.** Spring closed, the clock went back an hour, and Summer ran and closed within that hour. Spring's report then had Summer as last time, and Summer's had none.
- **A sealed score can give a reference away.** Ann gave Cartons C, C in Spring, and was moved to Summer, which had only Cartons. She gave C, C there too, and it closed. Back on Spring, she could read "1.00 below" and "2 below", so Cartons is B.
- **Disabling a buyer strands her trainees.** Her open course is refused even to an admin, and their results from her earlier courses stay sealed.

### What else I tried
- A visitor, a trainee and a colleague asking for an open course's key, warnings and results. All were refused.
- Three closes at once, double presses, a lost reply, grading offline, and a session or a course ending under an open form.
- Killing the server, and setting its clock back across restarts around a change. The results and the stages held.
- All 900 numbers, as two sessions of 450 and as 900 sessions of one sample, with three trainees. Each screen opened within a second.
- The page's proved rule about repeats, with numbers left out and counted again, a change, and taking that back after the close.
- Names with markup, Arabic, a line break or a NUL, and one that looks like a stage's label. None broke a screen. A course name of 80 letters with no space makes several screens scroll sideways on a phone.
