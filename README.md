# The Same Bale Twice

A web app for training wastepaper buyers. A senior buyer keeps sample bales, each with a reference grade, and lays some out for each session under fresh numbers. Some are repeats, and only she knows which. Trainees grade them on their phones. When she closes the course, the app separates those who are steadily too strict or too generous from those who give the same sample different grades, and shows each trainee their own grades side by side.

## Starting it
    ADMIN_EMAIL=you@example.com ADMIN_PASSWORD=a-long-password stet run --watch

Open http://127.0.0.1:8081 and sign in as that admin, who is also a senior buyer. Add some samples, invite trainees under People, and start a course. `stet run` prints the invitations instead of mailing them. It needs Node 22.15 or later, as the tests do.

Anyone can also join by themselves, unless share/joining.stet says otherwise, and sees nothing until a buyer puts them on a course. Buyers can invite trainees and disable them. Admins give out roles, and can demote or disable each other.

## What's proved, and what's tested
[NOTES.md](NOTES.md) has the rules and the open questions. `stet prove` proves these, taking Stet's own libraries on trust:

- **Nothing that a trainee is told about a course comes from the buyer's private samples or her record of the numbers** (src/secrecy.stet). Their results come from a copy, and they get those only for a closed course that they're on. That covers their five calls about courses, and the refusals. That the numbers themselves give no hint rests on their being drawn at random, which is only tested.
- **Only the buyer who owns a sample, or the record of a number, can look inside it** (src/main.stet, src/access.stet). The one copy that leaves her is the key that's written at closing.
- **No mutation breaks these** (src/rules.stet): only its buyer changes a sample or a course; only its trainee changes a grade, and only while its session is open; a number that trainees have seen keeps its session and its sample; a closed course, its key and its grades never change.
- **Consistency depends only on the grades given to samples that were graded twice or more** (src/scoring.stet), and not on any reference. Nobody who never wavered is called inconsistent, nobody gets a verdict without a repeat, and nobody is called strict or generous without a grade on that side. Gathering one trainee's grades by sample, the figures themselves, and where the lines between verdicts fall are only tested.

Two rules are checked on every change, and not proved: a number is used once in a course, and nobody is a trainee on their own course or on two of a buyer's open ones.

The rest is only tested, by `stet test --thorough --scripts`. That includes everything on the page, that the key which is published is right, and that nobody sees another trainee's grades or another buyer's courses. The tests also play out races, lost replies, stale screens and crashes.

## Finding your way
- src/state.stet is what's saved, src/rules.stet is how it may change, and src/access.stet is who may see it. A course's life then runs through samples, courses, laying_out, sessions, training, closing and results.
- site/src/app.stet lists the screens, and share/grades.stet has the scale.
- After changing a saved type, run `stet accept`.

The page uses Stet's look, data tables, dialogs, menus, toasts and combobox. The list of a course's trainees is a plain combobox over a list, and not a MultiSelect, since taking someone off should ask first and not happen at a Backspace. Stet has no part for charts, so the class's map is drawn by hand.

## Putting it online
Stet's pages are experimental, and `stet doc KNOWN.pages` lists their known bugs.

For a hosting service, run `stet release --verify --target x86_64-linux-gnu` and then `stet deploy docker`, which adds a Dockerfile and out/backup. Ship everything in out/, and give it these settings. `stet doc DEPLOY BACKUPS` has the rest.
- HOST=0.0.0.0 serves other machines, and PORT is 8080 by default. HOSTS lists the names that people call it by, separated by commas, such as notes.example.com or a router's nas.lan or nas.fritz.box. The server refuses any other, apart from an address or a local name such as localhost.
- STET_BEHIND_PROXY=https says that a proxy in front of it handles TLS. With no proxy, as on a local network, set it to `none`. Passwords and cookies then travel unencrypted.
- DATA is the folder that it saves in, which has to be on a disk that lasts. After the first start, set DATA_THERE=1, so that it won't start empty if that disk is missing. Back it up with `out/backup --from FOLDER --to NEW_FOLDER`, and never with cp.
- ADMIN_EMAIL and ADMIN_PASSWORD add an admin. Use an address that's yours, since its mail can reset the password. If no admin can sign in, a new address adds another.
- SMTP is the mail relay's HOST:PORT, and SMTP_LOGIN is user:password@HOST if it needs a login. MAIL_FROM is the sender's address, and SITE_URL is where a mail's links lead.
