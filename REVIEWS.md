# Reviews
Three of the bugs below are still open: a dotless i with an accent can pass for a name's í, a correction from another device can double a duty in an open form, and the last mail can be out of date after the relay has been down. The others are fixed, and NOTES.md has today's rules for a correction and a revisit.

## 9 January 2027, at 0b777c0
Three bugs. None exposes a sealed statement or loses saved data.

Below, Ann, Bo and Cy are siblings. "The aide" is Cy's proposal of $2,400 a month, with Ann $600, Bo $600 and Cy $1,200, and the duty "Drive to dialysis on Fridays" for Bo. Its thread starts on 1 March and is due on 9 March.

### What I tried
- **The built server:** a stranger, a request from another site, eight time-outs at once, two siblings pausing one thread at once, and a kill during a pause. Odd amounts, dates and ids. Restarts with a sibling's, an invitee's or a removed moderator's ADMIN_EMAIL. A journal cut short, with which it refuses to start. test/flood.mjs, for the largest input.
- **The page, in scenes:** double presses, lost and late requests, going offline, reloading with text typed, two devices, signing out of a shared browser during a pause, and long text at 360 pixels.
- **The rules' edges:** the last moment for a time-out across a clock change, an outage over both a pause's end and a deadline, rival revisits, control characters in a mail's subject, and disguised names.

### Bugs, worst first
**1. The first press can back a correction that came while the page was open, with no warning.**
- Input, on a slow connection: Bo has the aide's thread open, with his requests taking 2 s (`tab.set_network(:late_request(2s))`). Ann replies. A second later, Cy corrects the aide to Bo $1,200 and Cy $600. Three seconds after that, Bo presses "Back this" once.
- Input, on any connection: Bo backs the aide, and then opens its thread. Cy makes the same correction. Two seconds later, Bo presses "Back this" once.
- Right answer: nothing is backed, and he's told that it has changed. NOTES.md says that if a proposal is corrected "while the page was open, the first press only says so". That does happen without Ann's reply in the first case, or Bo's earlier backing in the second.
- What it did: in both, the page redrew the proposal, and the press backed the new version with no notice. I followed the first to its end: once Ann and Cy had backed it too, the plan had Bo's $1,200.00 a month as agreed, which he can't decline.

**2. A sibling can take a name that reads as another's, in Latin letters alone.**
- Input: one sibling is called "María". Under Your account, Ann saves `Mar\u{131}\u{301}a` (a dotless i, and then an acute accent), and replies "I'll pay all of it." Or one is called "D’Arcy", and Ann saves `D\u{2bc}Arcy` (another apostrophe).
- Right answer: both are refused, as "D'Arcy" is. Rule 12 says that nobody goes by a name that looks like someone else's, and NOTES.md says that punctuation makes no difference.
- What it did: saved each. In Chromium, Ann's reply is headed "María", just as the real María's is, and only the avatar's color differs. The two D’Arcys differ by that and the apostrophe's slant.

**3. A correction from another device makes an open form double a duty, or bring one back.**
- Input: on his laptop, Cy presses Correct and gives the Friday drive to Ann. Before saving, he corrects only the words on his phone. On the laptop he presses Save correction, "Keep mine", and Save correction again.
- Right answer: the new words, and one Friday drive, which is Ann's. The phone never touched the duty.
- What it did: the form gained a second row, and said `Duties: “m0668a13e0934b0b2ac1405ac0d16e50b” was removed while you were editing, and you've changed it.` Nothing had been removed, and that's Ann's account id. The proposal was saved with the drive twice, for Bo and for Ann, and once it was decided the plan had both.
- If he instead removes the duty on the laptop and changes two shares, the duty comes back into the form. The first save is stopped with a notice that doesn't mention the duty, and the second saves the shares with Bo's duty still there.

### For the owner to decide
I saw each of these. README.md or NOTES.md allows them, but they could hurt someone.
- **An author can veto a majority.** Ann and Bo back the aide. A minute before the deadline, Cy adds a space to the end of its words. That counts as a correction, so the thread closes undecided, and Bo's only mail is "Closed". This is the open question in NOTES.md, though that doesn't say that the change can be invisible.
- **A correction lets a thread's starter withdraw it.** If Ann and Bo have only backed the aide, Cy can correct it and withdraw the thread at once, before they can back it again.
- **The 96 hours protect a thread, and not a proposal.** A minute before the deadline, Ann proposes $50,000 from Parent's funds, and she and Cy back it. The plan has it as agreed, though Bo had a minute to see it, and no mail.
- **The moderator can swing a vote with an invitation.** With Ann and Bo behind the aide, inviting Di a minute before the deadline leaves it undecided, though she never accepts. Taking back an earlier invitation turns 2 of 4 into a decision.
- **A backer who is removed is held to their share.** Bo backs the aide and is removed, so he can't take that back. The plan has his $600.00 as agreed.
- **A sibling who is made a moderator is asked, and can't answer.** If Bo is made one and the aide wins without him, his home page says "Something is asked of you", and the thread has no Accept or Decline.
- **A majority can replace what everyone has just agreed.** Two revisits are open. Ann and Cy back a proposal in the first, and then all three decide the second. At its deadline the first replaces that, on the older votes.
- **Other alphabets can pass for a name.** Besides the Lisu "ꓐꓳ" that NOTES.md mentions, Ann can be "Сү" (`\u{421}\u{4af}`) or "Ϲу" (`\u{3f9}\u{443}`) beside Cy.

### A gap in the checks
Nothing checks that a decision's shares and duties are those of the proposal that won. In a scratch copy I made `State.decision` always give proposal 1, and `stet prove` and all 237 tests of `stet test` passed. The committed program is right: when proposal 2 won, the plan and the record had its shares.

Slips in `Proposal.commitments`, `State.may_name` and `Thread.line` also passed `stet prove`, but each failed a test. README.md now says all of this.

## 9 January 2027, again, at 597ded1
Four more bugs, in the same code. None exposes a sealed statement or loses saved data. The people and the aide are as above.

### What I tried
- **Upgrades** from three earlier releases (aa15a51, 07ac1fc and 09bae74), each with a sealed statement, a removed voter, an invitee and an old tab left open. Everything carried over, and no old tab could back a correction.
- **A real mail relay** that was down, hung, or refused one person's mail, and unusual addresses. One person's trouble held up nobody else's mail.
- **One sibling's flood,** on a server with `STET_MEMORY` set, and then in Chromium, with 20 kinds of awkward text.
- **The page in Chromium:** a background tab, Back and a second tab after signing out, dark mode on a phone, and a half-filled proposal while people join, leave and change their names.
- **The page in scenes:** typing during a send, votes that overtake each other, a proposal whose reply is lost, and leaving with a form filled in or a dialog open.
- **Not tried:** backups, since `stet deploy docker` needs a tool that this machine lacks.

### Bugs, worst first
**1. One sibling with a script can stop everyone else from voting.**
- Input: start the built server with `STET_MEMORY=1G`. Ann starts a thread and makes a proposal. Then Cy does this, which took under three minutes:
  1. He starts 50 threads, each opening with 10,000 of "𠮷", and calls a time-out in one.
  2. He saves a statement of 10,000 of `\u{1}` 10,000 times, and then one of 1,900 letters until he gets 507, about 82,000 times. Each request has a new `idempotency-key` header.
  3. Without that header, he fills his threads with the largest replies and proposals until he gets 507, and then keeps sending replies of 10,000, 1,000 and 50 characters.
- Right answer: Bo can still back Ann's proposal. Rule 16 says that nobody can write so much that the others can't open a thread and vote, and Cy is within every limit in NOTES.md.
- What it did: Bo's vote, reply and proposal each got 507, "This site has no room to save that", for as long as Cy kept sending. Reading worked, and writing did again once he stopped. With 512 MB it took 21 seconds, with about half as many saves, and Ann's statement was refused too.
- Even without step 2, a day's share of threads, replies and proposals took about 70 MB, and he gets another each day. I only ran one day.

**2. After the mail relay is briefly down, the last mail says the opposite of what's true.**
- Input: Ann's time-out is running. The relay goes down, and Rose ends the pause early. Twenty seconds later the relay is back, and Cy calls a new time-out.
- Right answer: Bo's last mail says that the thread is paused. NOTES.md says that a pause's end isn't announced if the thread has been paused again by then.
- What it did: he got "Time-out", and 11 seconds later, with a later date, "The pause is over: … replies are open again." The thread was paused for another day, and that was his only chance to write a statement in it.
- It goes the other way too. If Ann's time-out is called in the outage, and ended just after it, his last mail says that an open thread "is paused until" tomorrow.

**3. One sibling's replies can freeze a thread's page for everyone.**
- Input: Cy sends 25 replies, each of 10,000 of the Arabic letter "ص" with no spaces. That's within his limit, and needs only pasting. Bo opens the thread in Chromium.
- Right answer: it opens in about a second, so that he can vote (rule 16). As many characters of ordinary words took 0.2 seconds, or 1.3 in Arabic.
- What it did: the tab hung for 28 seconds at 390 pixels wide, and 23 at 1,200. With Chromium's CPU throttling at 4, as for a phone, it hung for 186 seconds. He could vote after that. Nobody can remove a reply, and the page has no other place to vote. "AV" repeated took 6 seconds, so it isn't only Arabic. The times may depend on the fonts.

**4. A tab in the background marks replies and corrections as read.**
- Input: Bo opens the aide's thread on his laptop, switches to another tab, and never goes back. Ann replies, and Cy corrects the aide. Bo looks at the list of threads on another device, after the next quarter of an hour has struck.
- Right answer: "2 new", since he has seen neither. The ticket and NOTES.md say that a correction counts as new, and no mail tells him of it or of a reply.
- What it did: he had 2 new at first, and none after the quarter-hour, with the tab hidden throughout. I saw it in Chromium, and in a scene with `tab.hide()` and `wait(20m)`.

### For the owner to decide
I saw each of these. README.md or NOTES.md allows them, but they could hurt someone.
- **Voting to change nothing empties the plan.** In a revisit of the aide, all three back "Keep everything as it is.", with only words. Every share and duty leaves the plan, which then says "everything here is covered". Only the form that starts the revisit warns of this. Those who propose and vote aren't warned, even at the last vote.
- **A majority can walk away from what it agreed to pay.** All three agree on $300 each, and Ann pays hers. Bo and Cy then outvote her in a revisit with only words, and the plan has them owing nothing.
- **The moderator can get round the 96 hours.** Rose removes Bo. Ann starts a thread, she and Cy back $50,000 from Parent's funds, and Rose lets Bo back in a minute later. The record says "Agreed by everyone". Bo's two mails say only that he was removed and let back in.
- **One slip in a menu changes every open thread for good.** "Make a sibling" doesn't ask first. Rose presses it on a second moderator, and makes him a moderator again at once. He still counts, so Ann and Cy's majority becomes 2 of 4, and the thread closes undecided.
- **Whoever calls a time-out can still have the last word.** Ann changes her name, and the paused thread says "Ann, who is sick of Bo lying about the money, called a time-out". She can also start the thread "Why is Bo lying?", which is mailed to everyone.
- **The page can promise a decision that doesn't come.** All three back the aide, and Rose then takes back Di's invitation. It shows "3 of 3" under "It's decided as soon as every sibling backs the same one", and stays open.

The notes don't cover this one:
- **A full mailbox loses a thread's mail for good.** The relay answered 552 once for Bo, and his "To decide" was given up, which only the server's log says.
