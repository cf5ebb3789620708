# A Family Time-Out

A place for brothers and sisters to settle the costs and duties of a parent's care. Each thread has a date to decide by. A sibling can spend one of two monthly time-outs to pause a heated thread for a day, in which each may write one private statement, and these all appear together when it ends. Siblings back proposals, and what they decide goes in a record. A trusted relative moderates. NOTES.md has the rules, and the questions that the brief left open.

## Starting it

    ADMIN_EMAIL=rose@example.com ADMIN_PASSWORD=a-long-password stet run --watch

Open http://127.0.0.1:8081, and sign in with those as the moderator. Under Family, choose the time zone and invite the siblings. `stet run` prints the mail, so open each invitation's link in another browser. The server also starts with no settings, but then nobody can sign in. `--watch` and the tests need Node 22.15 or later.

    stet prove             # proves the claims
    stet test --scripts    # runs the tests, and opens the built page in Chromium
    stet accept            # records the saved types, after they change

Start reading at src/state.stet (the data), src/rules.stet (how it may change) and src/access.stet (who may see and do what). The page is in site/src/.

## What's proved
These are proved for every mutation and job, and are also checked on each save:
- No sibling calls more than two time-outs in a month. Working out the month in the family's time zone is only tested.
- A time-out lasts 24 hours, never overlaps another on its thread, and ends at least 48 hours before the deadline. Only a moderator can shorten it, and nobody can extend it.
- No reply, proposal or vote is saved while its thread is paused, or once it has closed or reached its deadline. The deadline never moves. That it's the right midnight is only tested.
- Only its author changes a statement, and only during its pause.
- Threads, replies, proposals and votes are saved under the caller's own account, and what was said is never changed.
- A proposal becomes the decision only if every sibling backs it, or more than half do at the deadline, and then it stands. Only a moderator can write down how an undecided thread was settled.

These are proved of one function each:
- `access.statement` gives out a statement to its author, to everyone once its pause is over, and otherwise to nobody. The compiler checks that no other code can look inside a saved one. That its callers pass the right time, and then show every statement, is only tested.
- `pauses.refusal` refuses a time-out only for the brief's three reasons, and a refused `time_outs.call` changes nothing. That an allowed one is then saved is only tested.

The proofs take the store's word for what its tables do.

## What's only tested
- Nobody can tell from any reply whether someone else has written a sealed statement. How long replies take isn't compared.
- Only a moderator manages people and settings, which is checked on each save. Visitors, and people who were removed, can read nothing.
- A thread's outcome is recorded at its deadline, and the mail goes out.
- Races, lost replies, crashes and restarts, and everything that the page shows.

## Whom you have to trust
Whoever runs the server can read its files, which hold sealed statements unencrypted, so that shouldn't be one of the siblings. A moderator can't read a sealed statement, but chooses who counts as a sibling, and can demote or remove another moderator.

## Stet's parts
The page uses the starter's look, with its dialogs, menus, toasts, combobox, avatars, icons, relative times and drafts. It leaves out extra/data_table, since the threads and decisions are cards of prose in one order, and the family is a few names with no columns to compare.

## Putting it online
Stet's pages are experimental, and `stet doc KNOWN.pages` lists their known bugs.

For a hosting service, run `stet release --verify --target x86_64-linux-gnu` and then `stet deploy docker`, which adds a Dockerfile and out/backup. Ship everything in out/, and give it these settings. `stet doc DEPLOY BACKUPS` has the rest.
- HOST=0.0.0.0 serves other machines, and PORT is 8080 by default. HOSTS lists the names that people call it by, separated by commas, such as care.example.com or a router's nas.lan or nas.fritz.box. The server refuses any other, apart from an address or a local name such as localhost.
- STET_BEHIND_PROXY=https says that a proxy in front of it handles TLS. With no proxy, as on a local network, set it to `none`. Passwords and cookies then travel unencrypted.
- DATA is the folder that it saves in, which has to be on a disk that lasts. After the first start, set DATA_THERE=1, so that it won't start empty if that disk is missing. Back it up with `out/backup --from FOLDER --to NEW_FOLDER`, and never with cp.
- ADMIN_EMAIL and ADMIN_PASSWORD add the moderator. Use an address that's theirs, since its mail can reset the password. If no moderator can sign in, a new address adds another.
- SMTP is the mail relay's HOST:PORT, and SMTP_LOGIN is user:password@HOST if it needs a login. MAIL_FROM is the sender's address, and SITE_URL is where a mail's links lead. Without mail, nobody can be invited.
