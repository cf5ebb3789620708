# Reviews

## 9 January 2027, at 0b777c0
Three bugs. None exposes a sealed statement or loses saved data.

Below, Ann, Bo and Cy are siblings. "The aide" is Cy's proposal of $2,400 a month, with Ann $600, Bo $600 and Cy $1,200, and the duty "Drive to dialysis on Fridays" for Bo. Its thread starts on 1 March and is due on 9 March.

### What I tried
- **The built server:** a stranger, a request from another site, eight time-outs at once, two siblings pausing one thread at once, and a kill during a pause. Odd amounts, dates and ids. Restarts with a sibling's, an invitee's or a removed moderator's ADMIN_EMAIL. A journal cut short, with which it refuses to start. test/flood.mjs, for the largest input.
- **The page, in scenes:** double presses, lost and late requests, going offline, reloading with text typed, two devices, signing out of a shared browser during a pause, and long text at 360 pixels.
- **The rules' edges:** the last moment for a time-out across a clock change, an outage over both a pause's end and a deadline, rival revisits, control characters in a mail's subject, and disguised names.

### Bugs, worst first
**1. The first press can back a correction that came while the page was open, with no warning.**
- Input, on a slow connection: Bo has the aide's thread open, with his requests taking 2 s (`tab.set_network(:late_request(2s))`). Ann replies. A second later, Cy corrects the aide to Bo $1,200 and Cy $600. Three seconds after that, Bo presses "Back this" once.
- Input, on any connection: Bo backs the aide, and then opens its thread. Cy makes the same correction. Two seconds later, Bo presses "Back this" once.
- Right answer: nothing is backed, and he's told that it has changed. NOTES.md says that if a proposal is corrected "while the page was open, the first press only says so". That does happen without Ann's reply in the first case, or Bo's earlier backing in the second.
- What it did: in both, the page redrew the proposal, and the press backed the new version with no notice. I followed the first to its end: once Ann and Cy had backed it too, the plan had Bo's $1,200.00 a month as agreed, which he can't decline.

**2. A sibling can take a name that reads as another's, in Latin letters alone.**
- Input: one sibling is called "María". Under Your account, Ann saves `Mar\u{131}\u{301}a` (a dotless i, and then an acute accent), and replies "I'll pay all of it." Or one is called "D’Arcy", and Ann saves `D\u{2bc}Arcy` (another apostrophe).
- Right answer: both are refused, as "D'Arcy" is. Rule 12 says that nobody goes by a name that looks like someone else's, and NOTES.md says that punctuation makes no difference.
- What it did: saved each. In Chromium, Ann's reply is headed "María", just as the real María's is, and only the avatar's color differs. The two D’Arcys differ by that and the apostrophe's slant.

**3. A correction from another device makes an open form double a duty, or bring one back.**
- Input: on his laptop, Cy presses Correct and gives the Friday drive to Ann. Before saving, he corrects only the words on his phone. On the laptop he presses Save correction, "Keep mine", and Save correction again.
- Right answer: the new words, and one Friday drive, which is Ann's. The phone never touched the duty.
- What it did: the form gained a second row, and said `Duties: “m0668a13e0934b0b2ac1405ac0d16e50b” was removed while you were editing, and you've changed it.` Nothing had been removed, and that's Ann's account id. The proposal was saved with the drive twice, for Bo and for Ann, and once it was decided the plan had both.
- If he instead removes the duty on the laptop and changes two shares, the duty comes back into the form. The first save is stopped with a notice that doesn't mention the duty, and the second saves the shares with Bo's duty still there.

### For the owner to decide
I saw each of these. README.md or NOTES.md allows them, but they could hurt someone.
- **An author can veto a majority.** Ann and Bo back the aide. A minute before the deadline, Cy adds a space to the end of its words. That counts as a correction, so the thread closes undecided, and Bo's only mail is "Closed". This is the open question in NOTES.md, though that doesn't say that the change can be invisible.
- **A correction lets a thread's starter withdraw it.** If Ann and Bo have only backed the aide, Cy can correct it and withdraw the thread at once, before they can back it again.
- **The 96 hours protect a thread, and not a proposal.** A minute before the deadline, Ann proposes $50,000 from Parent's funds, and she and Cy back it. The plan has it as agreed, though Bo had a minute to see it, and no mail.
- **The moderator can swing a vote with an invitation.** With Ann and Bo behind the aide, inviting Di a minute before the deadline leaves it undecided, though she never accepts. Taking back an earlier invitation turns 2 of 4 into a decision.
- **A backer who is removed is held to their share.** Bo backs the aide and is removed, so he can't take that back. The plan has his $600.00 as agreed.
- **A sibling who is made a moderator is asked, and can't answer.** If Bo is made one and the aide wins without him, his home page says "Something is asked of you", and the thread has no Accept or Decline.
- **A majority can replace what everyone has just agreed.** Two revisits are open. Ann and Cy back a proposal in the first, and then all three decide the second. At its deadline the first replaces that, on the older votes.
- **Other alphabets can pass for a name.** Besides the Lisu "ꓐꓳ" that NOTES.md mentions, Ann can be "Сү" (`\u{421}\u{4af}`) or "Ϲу" (`\u{3f9}\u{443}`) beside Cy.

### A gap in the checks
Nothing checks that a decision's shares and duties are those of the proposal that won. In a scratch copy I made `State.decision` always give proposal 1, and `stet prove` and all 237 tests of `stet test` passed. The committed program is right: when proposal 2 won, the plan and the record had its shares.

Slips in `Proposal.commitments`, `State.may_name` and `Thread.line` also passed `stet prove`, but each failed a test. README.md now says all of this.
