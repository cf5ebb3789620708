# A Family Time-Out

This is a web app in which brothers and sisters settle the costs and duties of a parent's care. Each question gets a thread, with a date to decide by. When a thread gets heated, any sibling can spend one of two monthly time-outs to pause it for a day. During the pause each may write one private statement, and these all appear together when it ends. A trusted relative is the moderator, who takes no side, invites the others and can end a pause early.

Siblings make proposals, which can have a cost split into shares, and duties. What they decide goes in a record, and the Plan page shows who pays and who does what. Someone who was outvoted is only asked, and accepts or declines for themselves. Amounts are in dollars. The program moves no money, so marking a share paid only keeps a note.

## From an empty server to a decision
In this example, Rose is the moderator, and Ann and Bo decide to hire an aide. You can play all three in one browser. To change person, choose **Sign out** from the menu at the top right, and sign in again.

1. Start the server from this folder. It saves in data/, and prints each mail instead of sending it.

       ADMIN_EMAIL=rose@example.com ADMIN_PASSWORD=a-long-password stet run

2. Open http://127.0.0.1:8080, and sign in with that address and password. Under **Family**, choose your time zone and press **Save settings**, since deadlines go by it.
3. On the same page, invite `Ann` at `ann@example.com` and `Bo` at `bo@example.com`, both as siblings. The server prints a link for each, which starts with `http://127.0.0.1:8080/reset#`. Open each link, enter a password such as `a-long-password`, and press **Set password** and then **Sign in with it**.
4. As Ann, press **Start a thread**. Ask `Should we hire an aide?`, choose **Costs**, and write `Mom needs help in the mornings.` Pick a date a week from today, and press **Start the thread**.
5. Suppose that it gets heated. Press **Call a time-out**, and then **Pause for a day**. Nobody can reply now. Write the private statement `I can't do every morning.`, and press **Save statement**.
6. As Bo, open the thread. Ann's statement isn't there. Write `I can pay, but I live too far away.`, and save it.
7. The pause would end by itself in a day. To go on now, open the thread as Rose, and press **End the pause now** and then **End it for everyone**. Both statements appear.
8. As Ann, type the proposal `Hire the aide.` and tick **It has a cost**. Enter `2,400`, choose **Monthly**, tick Ann and Bo, and press **Split equally**. Press **Propose**, and then **Back this**.
9. As Bo, press **Back this**. His is the last vote that it needs, so the page asks first. Press **Agree and close**, and the thread says "Agreed by everyone".
10. Open **Plan**. Ann and Bo each have $1,200.00 a month.

If they hadn't all agreed, more than half of the siblings would have been enough at the deadline. The exception is a thread that starts with under 96 hours to run, which is urgent and needs everyone. The author of a proposal can correct it while nobody else is backing it. When things change, **Revisit this decision** starts a thread that can replace it. NOTES.md has the rules in full.

## What's proved, and what's only tested
`stet prove` shows that these promises hold for every request and job. Each says where its proof stops.

- **A statement stays private until its pause ends.** Until then, anyone else who opens the thread is sent just the same whether or not you've written one, and it never affects the list of threads, the record or the plan. Only you can change it, and only during the pause. Once the pause's end is saved, everyone in the family gets each statement as last saved. It's only tested that the mail, and what's pushed to an open tab, give nothing away.
- **A paused thread takes no reply, proposal, correction or vote.** Nor does one that has reached its deadline.
- **Nobody can stall a thread.** A sibling has two time-outs a month. Each lasts 24 hours unless a moderator ends it early, never overlaps another on its thread, and ends at least 48 hours before the deadline. A time-out is accepted whenever that allows it, and a refused one changes nothing. A deadline never moves, and the thread closes when its job runs. That the jobs run on time is only tested.
- **A decision follows the votes, and then it stands.** It needs everyone who counts, or more than half of them at the deadline of a thread that has run for 96 hours. Every sibling counts in every open thread, and removing one, or making them a moderator, changes neither the count nor their vote. It's only tested that a thread closes early when everyone agrees, and that a former sibling doesn't count in later threads.
- **Nobody speaks or votes for you.** Threads, replies, proposals and votes are saved under the caller's own account, and a thread's words and its replies never change. Nobody takes a name that looks like someone else's, though judging which names look alike is only tested.
- **Your vote is for the version that you backed.** Only its author corrects a proposal, and never while someone else is backing it. Every earlier version is kept and sent as it was written, and a vote for one is refused. The page's warning that a proposal has changed is only tested.
- **Nothing is listed as your share or duty unless you backed it or accepted it.** Only you can answer for yourself, and what's agreed is never declined.
- **The plan loses no cent.** A proposal's shares add up to its cost, and the plan's shares add up to the costs in force. Of a decision and its revisits, just one is in force. It's only tested that a decision's shares and duties are those of the proposal that won, that each is listed exactly once, and that the monthly and one-off totals are right.

Some smaller things are proved too. Only a moderator changes the settings or who is in the family, or writes down how an undecided thread was settled. A sibling marks only their own share as paid, or that of Parent's funds. Nobody goes over their quota of threads, replies, proposals, names, saves of a statement or bytes, though adding up what they've already sent is only tested. A server that refused everything wouldn't pass, since a valid reply, proposal, correction, vote, statement, answer or paid mark is proved to be accepted. Reading a typed amount, and judging who may be given a share or a duty, are only tested.

Two rules aren't proved, but are checked on every save. A person's account always has the role that the family sees, and whoever has taken part is never deleted, or renamed by someone else.

The rest is only tested. That includes everything that the page shows, all the mail, signing in, and keeping out visitors and people who were removed. It also includes starting, revisiting, withdrawing and settling a thread, managing people, and what happens in races, crashes and restarts. The tests compare the whole server with three plain models, of a thread, the family and the plan. Two scripts flood the built server, and check that a sibling can still read and vote.

The proofs take Stet's word for the store, who is signed in, the time, and the date in a time zone. They say nothing of a call that panics, runs out of memory or is slow. Those about saving cover this release's changes, and not rows that another release saved.

## Known limits
These bugs are still open:
- A dotless i with an accent can pass for í, so one sibling can take a name that reads as "María" when another has it.
- If you correct a proposal on one device while its form is open on another, that form can double a duty, or bring back one that you removed. Check the duties before you save.
- After the mail relay has been down, a thread's mail can arrive out of order. The last one may then say that a paused thread is open, or that an open one is paused.

The rules allow these, though they could hurt someone:
- A name that's written wholly in another alphabet can pass for someone else's, as Lisu's "ꓐꓳ" does for Bo, or Cyrillic "Сү" for Cy.
- If the relay refuses a thread's mail outright, as for a full mailbox, that mail is given up at once. Only the server's log says so.
- The 96 hours protect a thread, and not a proposal, so a majority can choose one that was made a minute before the deadline. A moderator can also get round them by removing a sibling while a thread is started and decided, and the record then says "Agreed by everyone".
- A majority can use a revisit to drop shares that it agreed to, even after someone else has paid theirs. A revisit that was already open can also replace what everyone has just agreed, on its older votes.
- "Make a sibling" doesn't ask first. Whoever it's pressed on counts in every open thread for good, even if it's undone at once.
- A sibling who is made a moderator may still be told that something is asked of them, but can't answer.
- Whoever calls a time-out can still have the last word, by changing their name or starting another thread.
- After an invitation is taken back, a proposal can show "3 of 3" while the page says that this decides it. The thread stays open until the deadline, unless someone backs it afresh.

## Whom you have to trust
Whoever runs the server can read its files, which hold sealed statements unencrypted, and its log shows who saved one and when. So that shouldn't be one of the siblings, and a moderator who does it could read them too.

Otherwise a moderator can't read a sealed statement, but they choose who is a sibling. They can't take a sibling who has accepted out of a thread's count. They can still swing a vote by sending an invitation or taking one back, keep a sibling from voting, or remove one before a thread starts, and the family is emailed when they do. A backer whom they remove can't take that vote back, so their share is agreed if the proposal wins. They can also demote or remove another moderator. Quotas are for each person, so a moderator who invites many accounts of their own could fill the server.

Someone who floods the sign-in form can keep others at the same network address from signing in while they do, but anyone who is signed in can still vote.

## Putting it online
Stet's pages are experimental, and `stet doc KNOWN.pages` lists their known bugs.

For a hosting service, run `stet release --verify --target x86_64-linux-gnu` and then `stet deploy docker`, which adds a Dockerfile and out/backup. Ship everything in out/, and give it these settings. `stet doc DEPLOY BACKUPS` has the rest.
- HOST=0.0.0.0 serves other machines, and PORT is 8080 by default. HOSTS lists the names that people call it by, separated by commas, such as care.example.com or a router's nas.lan or nas.fritz.box. The server refuses any other, apart from an address or a local name such as localhost.
- STET_BEHIND_PROXY=https says that a proxy in front of it handles TLS. With no proxy, as on a local network, set it to `none`. Passwords and cookies then travel unencrypted.
- DATA is the folder that it saves in, which has to be on a disk that lasts. After the first start, set DATA_THERE=1, so that it won't start empty if that disk is missing. Back it up with `out/backup --from FOLDER --to NEW_FOLDER`, and never with cp.
- STET_MEMORY is how much memory it may use, and is all of the machine's or the container's by default. It needs 512 MB, as in STET_MEMORY=512M. One person can add 5 MB in a day and 50 MB in all, and their script can make it keep up to about 50 MB of answers for a day. With one person at every quota, it uses about 120 MB at rest, and the rest is for busy moments. Add 100 MB for each other person who might do that.
- ADMIN_EMAIL and ADMIN_PASSWORD add the moderator. Use an address that's theirs, since its mail can reset the password. Starting with a new address always adds another, which is the cure if no moderator can sign in. A new server starts without them, but then nobody can sign in.
- SMTP is the mail relay's HOST:PORT, and SMTP_LOGIN is user:password@HOST if it needs a login. MAIL_FROM is the sender's address, and SITE_URL is where a mail's links lead. Without mail, nobody can be invited, or hears of a change to the family.

## Working on it
Start reading at src/state.stet, which has the data. Then src/rules.stet says how that may change, and src/access.stet says who may see and do what. The page is in site/src/, and AGENTS.md says what to watch for. `--watch` and the tests need Node 22.15 or later.

    stet run --watch       # serves it at http://127.0.0.1:8081, and rebuilds it as you edit
    stet prove             # proves the claims
    stet test --scripts    # runs the tests, floods the built server, and opens its page in Chromium
    stet accept            # records the saved types, after they change

The page uses the starter's look, with its dialogs, menus, toasts, combobox, avatars, icons, relative times and drafts. It leaves out extra/data_table, since the threads and decisions are cards of prose in one order, the family is a few names with no columns to compare, and the plan is a card for each person, with nothing to sort or filter. A cost's payers are plain checkboxes and not a MultiSelect, since there are few and each has its amount beside it. Earlier versions are shown whole and not by extra/diff_view, since each has to read as it was written, and a slip is often in a share and not in the words. A correction's form is in its proposal's card and not in a dialog, so that the conversation can still be read, and a stray tap can't close it.
