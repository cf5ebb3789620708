# A Family Time-Out

A place for brothers and sisters to settle the costs and duties of a parent's care. Each thread has a date to decide by. A sibling can spend one of two monthly time-outs to pause a heated thread for a day, in which each may write one private statement, and these all appear together when it ends. Siblings back proposals, and what they decide goes in a record. A thread with under 96 hours is urgent, and needs everyone. A trusted relative moderates.

A proposal can have a cost, split into shares, and duties. The Plan page shows who pays and who does what, by the decisions in force. Someone who was outvoted is only asked, and accepts or declines for themselves. When things change, revisiting a decision can replace it. Amounts are in dollars, and the program moves no money: marking a share paid only keeps a note.

Its author can correct a proposal while the thread is open, as long as nobody else is backing it. The earlier versions stay there for everyone to read.

NOTES.md has the rules, and any open questions. REVIEWS.md has what reviewers have found.

## Starting it

    ADMIN_EMAIL=rose@example.com ADMIN_PASSWORD=a-long-password stet run --watch

Open http://127.0.0.1:8081, and sign in with those as the moderator. Under Family, choose the time zone and invite the siblings. `stet run` prints the mail, so open each invitation's link in another browser. The server also starts with no settings, but then nobody can sign in. `--watch` and the tests need Node 22.15 or later.

    stet prove             # proves the claims
    stet test --scripts    # runs the tests, floods the built server, and opens its page in Chromium
    stet accept            # records the saved types, after they change

Start reading at src/state.stet (the data), src/rules.stet (how it may change) and src/access.stet (who may see and do what). The page is in site/src/.

## What's proved
These are proved of every change that the server saves, and are also checked on each save:
- No sibling calls more than two time-outs in a month, by the family's time zone when each was called.
- A time-out lasts 24 hours, never overlaps another on its thread, and ends at least 48 hours before the deadline. Only a moderator can shorten it, and nobody can extend it.
- No reply, proposal, correction or vote is saved while its thread is paused, or once it has closed or reached its deadline. Nor can one be slipped in with a time-out. The deadline is the midnight that ends the chosen date, and never moves.
- Only its author changes a statement, and only during its pause.
- Threads, replies, proposals and votes are saved under the caller's own account, and only for someone who is in the family. Nothing is backdated, and no thread's words or reply is ever changed.
- Only its author corrects a proposal, and only while they're a sibling. The version that it replaces is kept exactly, and is never changed or removed.
- Nobody but me changes my vote, and nobody is left backing a proposal once it's corrected. So it's never corrected while someone else is backing it.
- Nobody takes a name that looks like "Parent's funds", or like one that someone else has or has given up. Judging which names look alike is only tested, and misses some (see REVIEWS.md). Names that were saved or given up before this rule aren't looked at again.
- A proposal becomes the decision only if everyone who counts backs it, or more than half do at the deadline, with each counted once, and then it stands. Nobody starts or stops being a sibling between a deadline and the count. Only a moderator can write down how an undecided thread was settled.
- A thread that has run for under 96 hours, counting its pauses, is decided only if everyone who counts agrees. That doesn't stop a majority from choosing a proposal that was made at the last minute.
- A thread closes without a decision only if it lacks the backing that it needs, or is withdrawn.
- Every sibling counts in every open thread, and nobody else starts to count in one that's under way. Removing a sibling, or making them a moderator, changes neither who counts in a thread that has started nor anyone's vote. Someone stops counting only if they're deleted altogether, as when an invitation is taken back. That a former sibling doesn't count in a later thread is only tested.
- A proposal's shares add up to its cost, with one for each payer, and it has at most ten duties. Each names someone who is then a sibling and has accepted their invitation, unless it's a share from Parent's funds. A correction has to meet all of that too.
- Only the sibling who is asked answers a share or a duty, and what's agreed is never declined. A sibling marks only an agreed one-off share as paid or unpaid, and only their own or that of Parent's funds. Neither changes once the decision is replaced.
- Only a decision that's in force can be revisited, and a revisit stays tied to that decision.
- Nobody goes over the limits in NOTES.md on threads, replies, proposals, corrections, names given up and saves of a statement. Every thread, reply, proposal and correction counts toward its author's 5 MB a day and 50 MB in all, and nobody uses up someone else's. Adding up what someone has already sent, and how much each thing counts for, are only tested.
- Only an account with a moderator's rank changes the settings, adds or removes people, or gives out roles. For a moderator whom ADMIN_EMAIL adds, that rank is checked as they're added.

These are proved of the plan, as the server sends it:
- Of a decision, its revisits and their revisits, just one is in force: the last to be decided, or on a tie the one that started later. The plan has nothing from the others.
- Nothing is listed as someone's share or duty unless they backed that decision, or accepted it themselves. Nothing that they agreed to is listed as not covered.
- The shares that it lists, whether agreed, paid or not covered, add up to the costs in force, to the cent. Each has the amount and the payer that were decided. Its monthly and one-off totals are only tested, and so is that each share and duty is listed exactly once.

These are proved of proposals, as the server sends them:
- Everyone in the family gets each of a thread's proposals as last corrected, with all its earlier versions, oldest first. Each earlier version has the words, cost, shares, duties and time that were saved.
- Backing is refused unless it's for the proposal's latest version. That doesn't mean that the backer has noticed a correction: the page's warning is only tested.

These are proved of sealed statements:
- While the pause runs, anyone else who opens the thread is sent just the same, whether or not a statement has been written, revised or removed. A statement never affects the list of threads, the record, the plan, what's asked of anyone, the roster, the settings, what the form for a thread or a correction starts from, or anyone's account. src/secrecy.stet has the proof.
- A statement that anyone else can read can no longer be changed, even if the disk is slow or the clock is set back.
- Once a pause's end is saved, everyone in the family who opens the thread gets each of its statements, as last saved and under its author's name. That rests on an author's never being deleted, which is checked on each save.
- The compiler checks that a statement is only looked up to show its thread, or as its author saves it. So no other request, job or mail can depend on one. How often someone has saved one is only looked up as they save another. It doesn't check either inside state.stet and its parts, where the rules read the tables.

These are proved to be accepted and saved, so that a server which refused everything wouldn't pass:
- A time-out, whenever SPEC.md allows it and at no other time. One that's refused changes nothing.
- A reply, a proposal or a vote in an open thread, and a moderator's ending of a pause, from anyone who may send it and is within their limits. A proposal's cost and duties also have to be valid, and are saved as given. Reading a typed amount is only tested.
- A correction from its author on the same terms, unless someone else is backing the proposal, it changes nothing, or they've corrected it on another device meanwhile. Even an added space is a change.
- An answer or a paid mark, from whoever may give it, unless a revisit's votes are just being counted.
- A sibling's statement during the pause, unless they've revised it on another device meanwhile, or have used up the day's saves.
- A pause's end and a thread's closing, when the job for each runs at or after its time.

Where the proofs stop:
- They don't show that a decision's cost, shares and duties are taken from the proposal that won. That's only tested where the winner is its thread's first proposal.
- They trust three other short lookups, which are only tested: listing a proposal's shares and duties, finding which decisions a revisit can replace, and judging who may be given a share or a duty.
- They say nothing of a call that panics or runs out of memory, or of how long a reply takes.
- The siblings are whoever the moderator has invited as one, and hasn't removed.
- They take Stet's word for what the store's tables do, who is signed in, what time it is, and the date in a time zone.
- The rules are about changes, so they don't cover rows that another release saved.

## What's checked on each save, but not proved
- A person's role, and whether they've been removed, are the same in their row and their account. The compiler checks that only src/people.stet disables, enables or withdraws an account, and that no code sets someone's password or address for them.
- Whoever has taken part, or is named in any version of a proposal, keeps their row, and only they change their name.

## What's only tested
- No route tells anyone else that a statement was written, revised or removed, in a first pause or a later one. Nor does the mail, or what's pushed to an open tab.
- Visitors, and people who were removed, can read nothing. That's proved only of opening a thread, for someone who is signed in.
- Starting, revisiting, withdrawing and settling a thread work, and so does managing people. A thread closes early when everyone agrees.
- The jobs run on time, and the mail goes out. Everyone who should hears of each change to the family, even after an outage, and nobody else does.
- The form, the list, the thread and its mail say when it's urgent.
- The closing mail and the home page say when something is asked of someone, and the plan mentions open revisits.
- Those who propose and vote in a revisit are warned when it would take shares or duties out of the plan.
- "Split equally" gives spare cents in the order of the names. That its shares add up, and are within a cent of each other, is proved.
- A correction's form is filled in with the proposal. The conversation notes each correction, it counts as new, and no mail is sent.
- Replies, proposals, decisions and the plan are shown with the right names and counts, and statements in the order of their authors' names.
- The whole server agrees with a plain model of time-outs, statements, corrections and votes, through a month's end and restarts, with another of who counts as people come and go, and with a third of the plan, through corrections, answers, payments, revisits and outages.
- On the built server with 512 MB, a sibling can still read, reply, propose and vote while another keeps repeating any of the saves that he can make, or the largest reads. With eight siblings at the limits for a thread and 50 threads each, it also shows a plan of 400 of the largest decisions.
- A tab in the background marks nothing as read, and a very long word is broken up so that it can't freeze the page.
- There's always a moderator, even if two turn each other out at once.
- Races, lost replies, crashes and restarts, and everything that the page shows.

## Whom you have to trust
Whoever runs the server can read its files, which hold sealed statements unencrypted, so that shouldn't be one of the siblings. Its log shows who saved one, and when. A moderator can't read a sealed statement, but chooses who is a sibling. They can't take a sibling who has accepted out of a thread's count. They can still invite someone into it, keep a sibling from voting, or remove one before a thread starts, and the family is emailed when they do. A backer whom they remove can't take that vote back, so their share is agreed if the proposal wins. They can also demote or remove another moderator. The limits on what can be added are for each person, so a moderator who invites many accounts of their own could fill the server. Someone who floods the sign-in form can keep others at the same network address from signing in while they do, but anyone who is signed in can still vote.

## Stet's parts
The page uses the starter's look, with its dialogs, menus, toasts, combobox, avatars, icons, relative times and drafts. It leaves out extra/data_table, since the threads and decisions are cards of prose in one order, the family is a few names with no columns to compare, and the plan is a card for each person, with nothing to sort or filter. A cost's payers are plain checkboxes and not a MultiSelect, since there are few and each has its amount beside it. Earlier versions are shown whole and not by extra/diff_view, since each has to read as it was written, and a slip is often in a share and not in the words. A correction's form is in its proposal's card and not in a dialog, so that the conversation can still be read, and a stray tap can't close it.

## Putting it online
Stet's pages are experimental, and `stet doc KNOWN.pages` lists their known bugs.

For a hosting service, run `stet release --verify --target x86_64-linux-gnu` and then `stet deploy docker`, which adds a Dockerfile and out/backup. Ship everything in out/, and give it these settings. `stet doc DEPLOY BACKUPS` has the rest.
- HOST=0.0.0.0 serves other machines, and PORT is 8080 by default. HOSTS lists the names that people call it by, separated by commas, such as care.example.com or a router's nas.lan or nas.fritz.box. The server refuses any other, apart from an address or a local name such as localhost.
- STET_BEHIND_PROXY=https says that a proxy in front of it handles TLS. With no proxy, as on a local network, set it to `none`. Passwords and cookies then travel unencrypted.
- DATA is the folder that it saves in, which has to be on a disk that lasts. After the first start, set DATA_THERE=1, so that it won't start empty if that disk is missing. Back it up with `out/backup --from FOLDER --to NEW_FOLDER`, and never with cp.
- STET_MEMORY is how much memory it may use, and is all of the machine's or the container's by default. It needs 512 MB, as in STET_MEMORY=512M. One person can add 5 MB in a day and 50 MB in all, and their script can make it keep up to about 50 MB of answers for a day. With one person at every limit, it uses about 120 MB at rest, and the rest is for busy moments. Add 100 MB for each other person who might do that.
- ADMIN_EMAIL and ADMIN_PASSWORD add the moderator. Use an address that's theirs, since its mail can reset the password. Starting with a new address always adds another, which is the cure if no moderator can sign in.
- SMTP is the mail relay's HOST:PORT, and SMTP_LOGIN is user:password@HOST if it needs a login. MAIL_FROM is the sender's address, and SITE_URL is where a mail's links lead. Without mail, nobody can be invited, or hears of a change to the family.
