# The Same Bale Twice

This is a web app for training the people who buy wastepaper for a paper mill. It shows whether a trainee agrees with their own earlier judgment.

A senior buyer keeps sample bales, and gives each a reference grade from A, the best, to E. For each session of a course she lays some out under fresh numbers, and the trainees grade them on their phones. Some of the bales are repeats, and only her *key* says which. When she closes the course, each trainee gets a verdict. That tells those who are steadily too strict or too generous from those who give the same sample different grades.

## A first course
This example has one sample and one trainee, and you play both parts. You need Stet, and Node 22.15 or later. Start the server from this folder:

    ADMIN_EMAIL=you@example.com ADMIN_PASSWORD=a-long-password stet run

1. Open http://127.0.0.1:8080, and sign in with that address and password. You're an admin, which also makes you a senior buyer.
2. Go to **Samples** and press **Add samples**. Enter the name Cartons, choose grade B, and press **Add** and then **Done**.
3. Go to **People**, enter the name Ann and the email ann@example.com, and press **Invite**. No mail is set up, so the server prints the invitation in its terminal. Find the link there that begins `http://127.0.0.1:8080/reset#`.
4. Open that link in a private window, which will be Ann's. Choose a password, press **Set password** and then **Sign in with it**, and sign in as ann@example.com.
5. In your own window, go to **Courses**, type Spring and press **Start course**. Type Ann where it says "Add a trainee by name", and press Enter.
6. Press **Lay out session 1**, and then **Lay out** beside Cartons, which gets a random number. Press **Open for grading**, and then **Open**.
7. In Ann's window, open **Spring**. She sees only the bale's number. Give it grade C.
8. In your window, press **Finish session**, and go back to **Spring**.
9. Do steps 6 to 8 again for session 2. Cartons comes back under another number, and Ann gives it C again.
10. Press **Close course**, and then **Close and reveal**.

Your window now has the class's results, and Ann's has her report. Her verdict is **Steadily too strict**. She agreed with herself, so her average gap is 0.00, but her lean is 1.00 below the reference. The report calls that a hint, since it rests on fewer than three repeated samples. Had she given C and then B, she would be **Inconsistent**.

Press Ctrl-C to stop the server. It keeps what you entered in the folder data/.

## Running a real course
Use several samples in each session. **Pick for me** chooses a mix of repeats and new ones, and **Print tags** prints the numbers to tie on the bales. A trainee who has had a verdict before also sees how they did last time.

Wastepaper doesn't keep, so the buyer can record on the Samples page that a sample has changed. That starts a new *stage*, which counts as a sample of its own. A course's page warns her when most of the class has moved the same way on one. [NOTES.md](NOTES.md) has the exact rules for all of this.

Buyers can invite trainees and disable them. Admins can also give out roles, and demote or disable each other. Anyone can join by themselves, unless share/joining.stet says otherwise, but they see nothing until a buyer puts them on a course.

**Have a buyer close her courses before you demote or disable her.** Nobody else can see or close them, not even an admin. Otherwise they stay open, and so does any session that she hadn't finished. Their trainees get no results, and if the course had begun, their results from her earlier courses stay sealed, apart from the verdict and the totals. To mend that, enable her or make her a senior buyer again until she has closed them.

## Known limits
- **Two samples' names can still look alike.** A name is only refused if it matches another apart from case, white space and how an accent was typed. One that has an invisible character, or a Cyrillic О for an O, is let through. Names that clashed before white space was compared are kept until she renames one.
- **A course that an early build closed has no copy of a sample whose numbers were all left out.** That's any build before a5b7c75. Editing such a sample changes its name and reference in that course's key and session pages, which only the buyer sees. The results don't change.
- **Any buyer can withdraw or rename an invited trainee,** even one who is on a colleague's course. Inviting them again renames them, and withdrawing drops them from every course's list and results. Neither is possible once they've accepted.
- **Two trainees can have one name.** They can rename themselves even after a course closes, and its results don't say who is who.
- **Someone who is taken off a course with no grades can read their earlier results, and be put back.** Those results may have the references of the samples that they then grade.
- **A sealed score from very few samples can give a reference away.** Someone who gave the only sample C twice, and reads "1.00 below", knows that it's B.
- **Setting the server's clock back between two closings can swap last time,** so that the later course counts as the earlier one.
- **A lean that's halfway between two hundredths can be rounded down,** so 0.825 reads 0.82. No verdict depends on that.

## What's proved, and what's tested
`stet prove` proves the following for every call that returns. It takes Stet's own libraries on trust, including that sign-in finds the right person. The rules' numbers are those in NOTES.md.

- **Trainees can't look the answers up** (rules 1 and 3). Nothing that they're told depends on anyone else's grades, or comes from the buyer's samples or her key, apart from the copy that closing publishes. Their earlier grades and results are sealed as those rules say. This doesn't cover how long a call takes, and it's only tested that a trainee has no other calls.
- **A bale's number doesn't depend on whether it's a repeat** (rule 1). The numbers are handed out from a shuffle. That the shuffle is fair is only tested.
- **Only its buyer can look inside a sample or under a number,** and her queries about a course answer nobody else (rule 2). It's only tested that nothing else leaks a copy, and that a refusal says nothing of a colleague's course.
- **Every change that's saved keeps rules 4 to 8,** and never alters a closed course, its key or its grades (rule 9). That assumes sound data to begin with, which a new build checks as it starts. That a closed course's screens go by its key is only tested.
- **The key that closing publishes is true** (rule 13). Each number that was shown and isn't left out is under the stage that it was on, with that stage's reference. This goes by the saved order of sessions and changes, and it's only tested that this is the order in which they happened.
- **A trainee's verdict, count of pairs and average gap are those that NOTES.md describes,** and use nobody's grades but their own (rules 10 to 12). The lean that's shown and the other figures are only tested.
- **Last time is the right course by the saved closing times,** and has the score that the trainee got there (rule 14). A buyer is never shown a colleague's.
- **A number that's left out is never listed as one that a bale repeats** (rule 15). The rest of finding repeats is only tested.
- **A correction changes no stage but the one that it names** (rule 16). That the dialog names the one that she typed for is only tested.
- **A grade is always accepted** from a trainee on the course, for a bale in the open session. That other valid requests are accepted is, for the most part, only tested.

Take everything else as only tested. That includes accounts and roles, which bales get a warning, the screens and printing (rule 17). The tests play generated courses against plain models, look for leaks through every route, open what earlier builds saved, and play out races, lost replies and crashes.

## Working on it
Run `stet prove --thorough` and then `stet test --thorough --scripts` before a change lands. The tests of layout and printing need Chromium. After changing a saved type, run `stet accept`. [AGENTS.md](AGENTS.md) lists what else to watch for.

`stet run --watch` rebuilds as you edit, and serves the page on port 8081. A printed invitation still has port 8080, so change that before you open it.

- The server is in src/. There, state.stet is what's saved, rules.stet is how it may change, and access.stet is who may see it. A course's life then runs through samples, stages, courses, laying_out, course_key, sessions, training, warnings, closing, scoring and results.
- The src/true_*.stet files say what the claims mean, and src/proofs/ has their lemmas. src/secrecy.stet has the proofs about trainees, and `stet prove` keeps proofs/found/.
- A module's tests are beside it, under the same name. A subject that spans modules has a file of its own in src/, such as sealing.tests, repeats.tests or printing.tests. src/readme.tests plays the example above.
- The page is in site/, and site/src/app.stet lists its screens. share/grades.stet has the scale.

The page uses Stet's look, data tables, dialogs, menus, toasts and combobox. It leaves Stet's parts in these places:
- A course's trainees are a combobox over a list, and not a MultiSelect, since taking someone off should ask first and not happen at a Backspace.
- A wide key or wide grades are printed as several plain tables, since a data table that's far too wide loses columns on paper.
- A sample's stages and a course's warnings are plain lists, since each item is a sentence or two with nothing to sort by.
- The class's map is drawn by hand, since Stet has no part for charts.

## Putting it online
Stet's pages are experimental, and `stet doc KNOWN.pages` lists their known bugs.

For a hosting service, run `stet release --verify --target x86_64-linux-gnu` and then `stet deploy docker`, which adds a Dockerfile and out/backup. Ship everything in out/, and give it these settings. `stet doc DEPLOY BACKUPS` has the rest.
- HOST=0.0.0.0 serves other machines, and PORT is 8080 by default. HOSTS lists the names that people call it by, separated by commas, such as notes.example.com or a router's nas.lan or nas.fritz.box. The server refuses any other, apart from an address or a local name such as localhost.
- STET_BEHIND_PROXY=https says that a proxy in front of it handles TLS. With no proxy, as on a local network, set it to `none`. Passwords and cookies then travel unencrypted.
- DATA is the folder that it saves in, which has to be on a disk that lasts. After the first start, set DATA_THERE=1, so that it won't start empty if that disk is missing. Back it up with `out/backup --from FOLDER --to NEW_FOLDER`, and never with cp.
- ADMIN_EMAIL and ADMIN_PASSWORD add an admin. Use an address that's yours, since its mail can reset the password. If no admin can sign in, a new address adds another.
- SMTP is the mail relay's HOST:PORT, and SMTP_LOGIN is user:password@HOST if it needs a login. MAIL_FROM is the sender's address, and SITE_URL is where a mail's links lead.
