# The Same Bale Twice

A web app for training wastepaper buyers. A senior buyer keeps sample bales, each with a reference grade, and lays some out for each session under fresh numbers. Some are repeats, and only she knows which. Trainees grade them on their phones. When she closes the course, the app separates those who are steadily too strict or too generous from those who give the same sample different grades, and shows each trainee their own grades side by side. Anyone who has had a verdict before also sees how they did last time, as does she if she ran that course.

Wastepaper doesn't keep, so on the Samples page she can record that a sample has changed, from now or from a session of an open course. That starts a new *stage*, which counts as a sample of its own. A course's page warns her when most of the class has moved the same way on one.

## Starting it
    ADMIN_EMAIL=you@example.com ADMIN_PASSWORD=a-long-password stet run --watch

Open http://127.0.0.1:8081 and sign in as that admin, who is also a senior buyer. Add some samples, invite trainees under People, and start a course. `stet run` prints the invitations instead of mailing them. It needs Node 22.15 or later, as the tests do. Those of printing and layout also need Chromium.

Anyone can also join by themselves, unless share/joining.stet says otherwise, and sees nothing until a buyer puts them on a course. Buyers can invite trainees and disable them. Admins give out roles, and can demote or disable each other.

**Have a buyer close her courses before you demote or disable her.** Nobody else can see or close them, not even an admin. Otherwise they stay open, and so does any session that she hadn't finished. Their trainees get no results, and if the course had begun, their results from her earlier courses stay sealed, apart from the verdict and the totals. To mend that, enable her or make her a senior buyer again until she has closed them.

## Known limits
- **Two samples' names can still look alike.** A name is only refused if it matches another apart from case, white space and how an accent was typed. One that has an invisible character, or a Cyrillic О for an O, is let through. Names that clashed before white space was compared are kept until she renames one.
- **A course that an early build closed has no copy of a sample whose numbers were all left out.** That's any build before a5b7c75. Editing such a sample changes its name and reference in that course's key and session pages, which only the buyer sees. The results don't change.
- **Any buyer can withdraw or rename an invited trainee,** even one who is on a colleague's course. Inviting them again renames them, and withdrawing drops them from every course's list and results. Neither is possible once they've accepted.
- **Two trainees can have one name.** They can rename themselves even after a course closes, and its results don't say who is who.
- **Someone who is taken off a course with no grades can read their earlier results, and be put back.** Those results may have the references of the samples that they then grade.
- **A sealed score from very few samples can give a reference away.** Someone who gave the only sample C twice, and reads "1.00 below", knows that it's B.
- **Setting the server's clock back between two closings can swap last time,** so that the later course counts as the earlier one.
- **A lean that's halfway between two hundredths can be rounded down,** so 0.825 reads 0.82. No verdict depends on that.

## What's proved, and what's tested
[NOTES.md](NOTES.md) has the numbered rules. `stet prove` proves what follows, for the server's calls that return. It takes Stet's own libraries on trust, including that sign-in finds the right person. Apart from giving a grade and listing a trainee's courses, it's only tested that a valid request is accepted.

A course's *key* says which numbers were on which sample, and closing the course publishes a copy. A number *counts* if trainees were shown it and it isn't left out. A trainee's *score* is their verdict and its figures.

**What a trainee can learn** (rules 1 and 3, src/secrecy.stet). These cover the answers and the refusals of a trainee's seven calls about courses and their name, but not how long they take.
- Nothing that they're told comes from the buyer's private samples, their changes or her record of the numbers. Their results come from a copy, and they get those only for a closed course that they're on.
- Nothing that they're told depends on anyone else's grades or notes.
- Their own grades and notes from a finished session stay sealed until it's reopened or the course closes. At most they can learn which bales they graded.
- While they're partway through one of a buyer's courses, as rule 1 says, their results from her closed ones are sealed. Those then have only their score, their last time and the numbers that were left out, and nothing of any one sample. Results are sealed at no other time.
- Last time can tell them only the names and closing times of closed courses that they're on, and their own scores there.
- Their list has just the courses that they're on, and they're refused any other as if it didn't exist.

That a trainee has no other call is tested, by a test that fails on any new route (src/access.tests).

**The numbers** (rule 1, src/true_draw.stet). Laying out shuffles all 900 numbers, and hands out the first unused ones in the order that the samples were asked for, repeats or not. A session lists them in ascending order, and opens only with the numbers that the buyer confirmed, each on the sample that she saw it on (src/sessions.stet). It's only tested that the shuffle is fair, and that each sample that was asked for is in the session just once. Any new way to lay bales out would need this proof too.

**What a buyer can see** (rules 2 and 3, src/main.stet and src/access.stet). Only the buyer who owns a sample, with its changes, or the record of a number, can look inside it. The queries for a course's overview, key, progress, warnings, readiness and class or trainee results answer only its buyer, and her lists of courses and sessions have nobody else's. That the key is the only copy that leaves her is only tested, and so is that a refusal tells a buyer nothing of a colleague's course.

**What every call has to keep to,** even one that's added later (rules 4 to 9 and 13, src/rules.stet).
- Only its buyer changes a course or a sample, which includes recording a change or taking one back, and only a buyer sets someone else's name.
- Only its trainee changes a grade, and only while its session is open.
- Nobody is a trainee on their own course, or on two of a buyer's open ones.
- A number is shown once in a course, and from then on keeps its session and its sample.
- A closed course, its key and its grades never change, though its trainees can still change their names. That the buyer's screens go by that key, and not by her shelf or its changes, is only tested, and has one exception under Known limits.
- The key that's published is true (src/true_key.stet). It has each number that counts, once, under the stage of the sample that it was really on. Each of those stages has one entry, with the name, reference and reasons that it had at the close, and no other stage is in it.
- No change that was recorded at the close lies between two numbers of one entry. An entry has the reference of the last change that covers its sessions, or else the sample's first.

All but the last two are also checked whenever anything is saved. The proofs about who is on a course and about showing a number once assume that the saved courses already obey those rules. A new build checks that as it starts. The check is proved, and refusing to start if it fails is only tested. Keys that an earlier build published aren't checked again.

**The order of events.** The proofs about stages and last time go by what's saved about when each session opened, each change began and each course closed. That this matches what really happened is only tested.

**Repeats** (rule 15, site/src/floor.stet). A bale is never listed as a repeat of a number that's left out. That it's a repeat just when an earlier number of its stage counts is only tested, as are the shelf, the key and what the screens make of that list.

**Changes** (src/stages.stet and src/samples.stet). Recording one adds it after the sample's others, with the reference and reasons that were given, and taking back removes just the latest. Neither touches another stage or sample. One that's dated from a session starts where that opened, in one of her open courses. A sample's changes are always in order, by their type. An edit names a stage by its place and its change's id. It's only saved if that stage is the latest, and it changes no other stage or sample (rule 16). That the dialog names the stage that she typed for, and that a new change gets an id that no other has had, is only tested.

**Warnings** (src/warnings.stet). Given what each trainee gave two numbers, there's a warning just when three or more, and over half, moved the same way, and it has that direction and count. Which numbers and trainees are compared is only tested.

**Grading** (src/training.stet). A grade from a trainee on the course, for a bale in the open session, is never refused and is saved as it was given. Writing a note leaves it alone.

**How trainees are judged** (rules 10 to 13, src/true_results.stet and src/scoring.stet). Here each stage is a sample of its own.
- A trainee's report, and their line in the class's results, are scored from just their own saved grades, gathered by the samples of the key. Unless it's sealed, the report shows their own grade and note at each number, and labels an entry with its first session just when the key has another of that name. So it has nothing of a stage that isn't in the key.
- They get a verdict just when they graded two numbers that count and were on one sample. They're only called inconsistent if they gave two such numbers different grades.
- Consistency depends only on the grades given to samples that were graded twice or more, and not on any reference.
- The verdict is exactly the one that NOTES.md describes under Verdicts, with nothing rounded. So is the count of pairs, and so is the average gap, which the page gets rounded down to a millionth of a grade.
- A repeated sample counts toward consistency by its gap alone, however often it was out. Someone who never gives the same grade twice on half of their repeated samples is inconsistent, and someone who wavers on under an eighth of them isn't.
- Given a repeat, someone who always hits the reference is on the mark, and someone who never gives a sample the same grade twice is inconsistent. Someone who never wavers is strict if they're always below the reference, and generous if they're always above. Nobody is called strict or generous without a grade on that side.

The other figures are only tested, including the lean, the pairs that matched and whether a verdict is a hint. So are who is listed in the class's results and under what name, the tallies and labels there for each stage, and the warning at closing about who will get no verdict.

**Last time** (rules 3 and 14, src/true_results.stet).
- A trainee's report has the latest course that they're on, that closed before this one and that gave them a verdict, and has none just when there's no such course. Closing times decide, and then the courses' ids. That ids are in the order that courses were started is Stet's promise, and is taken on trust.
- The buyer's copy and the class's results have the same, but chosen from her own courses, so they never have a colleague's.
- It has that course's name and closing time, and exactly the score that the trainee's report there has.
- This course's score comes from its own key and grades alone, as above, so no earlier course affects it.

The line and the column are only tested, including the word on a hint, and that they fit on a phone and on paper.

The rest is only tested too, by `stet test --thorough --scripts`. That includes accounts, roles and the rest of the page. src/model.tests plays generated courses and histories against plain models, src/secrecy.tests looks for leaks through every route, and src/old_data.tests opens what was saved before there were stages or a last time. src/printing.tests checks that every table fits the width of upright A4 (rule 17), though it doesn't split a page into sheets. The tests also play out races, lost replies, stale screens and crashes.

## Finding your way
- src/state.stet is what's saved, src/rules.stet is how it may change, and src/access.stet is who may see it. A course's life then runs through samples, stages, courses, laying_out, sessions, training, warnings, closing and results.
- The src/true_*.stet files say what the claims mean, and src/proofs/ has their lemmas. proofs/found/ is kept by `stet prove`.
- site/src/app.stet lists the screens, and share/grades.stet has the scale.
- After changing a saved type, run `stet accept`.

The page uses Stet's look, data tables, dialogs, menus, toasts and combobox. The list of a course's trainees is a plain combobox over a list, and not a MultiSelect, since taking someone off should ask first and not happen at a Backspace. Each data table is drawn through site/src/paged_table.stet, which adds the other pages' rows for paper. A data table loses columns on paper if it's far too wide, so site/src/wide_table.stet prints a wide key or wide grades as several plain tables. A sample's stages and a course's warnings are plain lists, since each item is a sentence or two with nothing to sort by. Stet has no part for charts, so the class's map is drawn by hand. It sets each name's width, so that the name fits in any font.

## Putting it online
Stet's pages are experimental, and `stet doc KNOWN.pages` lists their known bugs.

For a hosting service, run `stet release --verify --target x86_64-linux-gnu` and then `stet deploy docker`, which adds a Dockerfile and out/backup. Ship everything in out/, and give it these settings. `stet doc DEPLOY BACKUPS` has the rest.
- HOST=0.0.0.0 serves other machines, and PORT is 8080 by default. HOSTS lists the names that people call it by, separated by commas, such as notes.example.com or a router's nas.lan or nas.fritz.box. The server refuses any other, apart from an address or a local name such as localhost.
- STET_BEHIND_PROXY=https says that a proxy in front of it handles TLS. With no proxy, as on a local network, set it to `none`. Passwords and cookies then travel unencrypted.
- DATA is the folder that it saves in, which has to be on a disk that lasts. After the first start, set DATA_THERE=1, so that it won't start empty if that disk is missing. Back it up with `out/backup --from FOLDER --to NEW_FOLDER`, and never with cp.
- ADMIN_EMAIL and ADMIN_PASSWORD add an admin. Use an address that's yours, since its mail can reset the password. If no admin can sign in, a new address adds another.
- SMTP is the mail relay's HOST:PORT, and SMTP_LOGIN is user:password@HOST if it needs a login. MAIL_FROM is the sender's address, and SITE_URL is where a mail's links lead.
