# Notes

## Rules that must always hold
A *stage* of a sample lasts from one recorded change to the next. Wherever grades are compared or repeats are counted, each stage is a sample of its own.

**Who may see what**
1. Until a course closes, its trainees can't tell which numbers are repeats, which sample is under a number, any reference grade, or that a sample has changed. A buyer's courses may use the same samples. So from its first session until then, their results from all her other courses are *sealed*, and show only the verdict and the totals. That also goes for someone who was taken off it with grades, since they could be put back.
2. Only the buyer who keeps a sample can see it, its changes, or her record of which number is which. Not even an admin can. Closing a course hands a copy of its key to its trainees, as far as rule 1 allows.
3. A trainee sees only the courses that they're on, and only their own grades, notes and results. Their own from a finished session stay sealed until it's reopened or the course closes. The course's buyer sees everyone's, and no other buyer sees any.
4. Nobody is on two of a buyer's open courses at once, since closing one would give away the other's samples.

**Who may do what**

5. Only a senior buyer keeps samples, records or takes back their changes, and runs courses, and only her own. She can't be a trainee on her own course.
6. Nobody enters or changes a grade but the trainee whose grade it is, and only while that bale's session is open.
7. A number is used only once in a course.
8. Once trainees have been shown a number, it stays in its session, and the sample under it never changes.
9. A closed course never reopens, and its key and its grades never change. Whatever is done to a sample afterward, the course shows the names, stages and references that it closed with, even for a bale that was left out. README.md's limits have the one exception, for early builds.

**How trainees are judged**

10. Consistency compares only a trainee's own grades for the same sample, and leaves out a sample that they graded once. Reference grades and other trainees play no part in it.
11. Nobody who always gave the same sample the same grade is called inconsistent, and nobody is called steady without having graded a sample twice.
12. Each sample that a trainee graded twice or more weighs the same in their consistency, however often it was out.
13. Grades from either side of a recorded change are never paired, and each grade is judged against the reference that its sample had in that session.
14. A course's verdicts and figures come from that course alone. So an earlier one never affects them, and last time's are exactly those in the trainee's own results for that course.

**What the buyer relies on**

15. A number that's left out never makes a later bale a repeat.
16. A correction only ever changes the stage that it was typed for.
17. Paper has every row and column of a table.

## Other rules
**Samples**
- A buyer can't add a sample, or rename one, with a name that another of hers has. That ignores case and white space at the ends, and any other run of white space counts as one space. A name is saved as it was typed.
- A sample whose name already clashes can be corrected, so long as the name is left exactly as it is.
- A sample is never deleted. A retired one can't be laid out, but stays wherever it already is.
- Editing a sample corrects the reference and reasons of its latest stage, in every session of an open course that the stage covers. All stages share the name, and are retired together.
- The Edit dialog follows the latest stage until she begins to type, and is then for the stage that it showed. If that isn't the latest when the save arrives, all of it is refused with a notice, the name too, and the dialog keeps her typing until she cancels. A change that's taken back and recorded again is another stage.

**Changes**
- A change has a reference, which may be the same as before, and reasons. A retired sample can have one too. What's typed for one doesn't come back after a reload.
- It's dated from now, or from any session that has opened in one of the buyer's open courses, whether or not the sample was in it.
- It has to be dated later than the sample's last change, even when a warning offered it. Otherwise she has to take that one back first.
- It covers every session of her open and future courses that first opens at or after that point. That goes by the order in which things happened, even if the server's clock was set back. A bale that's waiting keeps its number, and is in the latest stage.
- She can take back the latest change, after confirming, and the previous reference and reasons return.

**Warnings that a sample may have changed**
- While a course is open, each two successive numbers of one stage are compared, passing over any that's left out or whose session isn't finished. Of the trainees now on the course who graded both, three or more, and over half, have to have moved the same way.
- A warning gives the sample, both sessions, the direction and the count, and offers to record a change from the later session. It changes no score, and never stops a course closing.
- The course's page only counts the warnings until the key is shown. It then lists them by the sample's name, whatever its case.

**Sessions**
- Numbers are drawn at random from 100 to 999, so a course has room for 900 bales. Another course may use the same numbers.
- A sample is in a session at most once.
- A course has one session open at most, and only the next one can be laid out. The latest can be reopened until another opens or the course closes.
- A trainee can skip a bale, and change or clear a grade while the session is open.
- Until a course closes, the buyer can leave a bale out of everyone's results, as when it had the wrong tag, or count it again. Trainees are told its number, but not its sample.

**Repeats and the key**
- A bale is a repeat if its stage has an earlier number in the course that still counts, and otherwise it's new. Its row has its stage's reference, and says which of the sample's earlier numbers it has changed since, and which were left out. Leaving out the bale itself doesn't change what it's called.
- The shelf's "Times out", "Pick for me" and the key's "more than once" ignore every number that's left out.
- "Pick for me" takes the repeats that have been out least, and as many as there are if the shelf runs short.
- The key has a row for each stage that has been out, with all of its numbers, even those that are left out. "Out so far" counts those rows.

**Courses**
- "Add a trainee" suggests first anyone whose whole name is what was typed, then those whose name begins with it, and then anyone else who has it in their name or address. Each group is in the order of the accounts, and Enter adds the first. Case, and white space at the ends, make no difference to the groups. Accents do, so a name that only matches without them is in the last one.
- A trainee who is taken off a course loses sight of it and is left out of its results. Their grades come back if they're added again before it closes.
- A course can be deleted until its first session opens. After that it can only be closed, between sessions.
- Closing asks the buyer again if the course's name, its count of sessions, its count of warnings or who would get no verdict has changed since she looked.

**Verdicts**
- The five grades are an even step apart.
- Every two grades that a trainee gave one sample are a pair. That sample's *gap* is the average distance between the two over its pairs, and the trainee's *average gap* is the average of those gaps.
- They're *inconsistent* if that's half a grade or more, whatever their lean. It's only rounded for showing, so someone who is just under the line can read 0.50 and be steady.
- Otherwise they're *steadily too strict* if they average half a grade or more below the reference, and at least half of their grades are below it. *Steadily too generous* is the same, but above. Samples that were graded once do count here.
- Anyone else is *on the mark* if they miss by under half a grade on average, and otherwise *steady, but off the mark*.
- Someone who graded no sample twice gets no verdict. One that rests on fewer than three repeated samples is marked as a hint.

**Results**
- Scores and last time aren't saved, so today's rules apply to every closed course, whenever it closed.
- Results have only the stages that have a number that counts, each with its own reference and reasons. Nothing in them hints at any other.
- Where a course counted several stages of a sample, the results label each by its first session that counts, as in "Cartons · from session 3", and the class's table has them in that order.
- A sample is flagged to the buyer if it got three grades or more, and over half of them were on one side of its reference.
- The class's map has a dot for everyone with a verdict. A name is whole and inside the map, and is moved in from the edge if need be. The map leaves off any name that's wider than it is, or has no room on its own side of the line between steady and inconsistent, and says how many.

**Last time**
- A trainee's *last time* is the latest course that closed before this one and gave them a verdict, whichever buyer ran it. That passes over one where they came out as "No repeats graded", and one that they'd been taken off. On a buyer's screens it also passes over her colleagues' courses.
- Courses go in the order of their closing times, by the server's clock. Of two that closed at the same moment, the one that was started later is the later, and that goes for this course too.
- A report has a "Last time" line under its three figures, even if it's sealed or has no verdict. It gives that course's name and closing date, the verdict, the average gap and the lean, and says if the verdict was a hint. With no last time, there's no line.
- The class's Trainees table has a "Last time" column, with that verdict and its average gap or "–", unless nobody in the class has one. It sorts by the verdict.
- Both are printed and fit on a phone. Neither says whether the trainee got better or worse.

**Paging and printing**
- A table has controls for paging if it has several pages, and keeps them once a size has been picked. The Samples page always has them.
- Paper has a table's rows in the screen's order, and no controls for paging. It leaves out samples that a search has left out, and a key or grades that are hidden on the screen.
- A long word is broken to make room on paper. A key of more than 8 sessions, or the grades of more than 12 bales, is printed in parts of that many. Each part repeats the first two columns, and a part of the key has only the stages that were out in its sessions.
