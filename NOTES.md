# Notes

## Rules that must always hold
Who may do what:

| | Sibling | Moderator | Anyone else |
|-|-|-|-|
| Read the threads and the plan | yes | yes | no |
| Start a thread, revisit a decision, and reply | yes | yes | no |
| Call a time-out, and write a statement | yes | no | no |
| Make a proposal, and back one | yes | no | no |
| Correct their own proposal | yes | no | no |
| Accept or decline their own share or duty | yes | no | no |
| Mark their own one-off share paid, or that of Parent's funds | yes | no | no |
| End a pause early | no | yes | no |
| Write down how an undecided thread was settled | no | yes | no |
| Invite and remove people, and give out roles | no | yes | no |

Time-outs:
1. No sibling calls more than two time-outs in a month.
2. A time-out pauses its thread for a day, and nothing makes it longer.
3. A time-out never overlaps another on its thread.
4. A time-out never reaches into the last two days before the deadline.
5. A time-out that is refused costs nothing.
6. Only the moderator ends a pause early.
7. While a thread is paused, nobody adds a reply, a proposal, a correction or a vote to it.

Statements:

8. Nobody else reads my statement before the pause ends, not even the moderator. They can't even tell whether I've written one.
9. I have one statement in each time-out. Only I can write, revise or remove it, and only during the pause.
10. When the pause ends, all of its statements appear together, and from then on none can change.

Deadlines and the record:

11. A thread's deadline never moves, and at the deadline the thread closes.
12. Nobody speaks or votes in someone else's name, or goes by a name that looks like one that someone else has or had. What has been said is never changed or removed, except that a proposal can be corrected (rules 22 to 24).
13. A decision needs more than half of those who count in its thread, and once it is made it stands.
14. Removing a sibling, or making them a moderator, never changes the count in a thread that has already started.
15. A majority never decides a thread against me unless it was open for at least 96 hours.
16. Nobody can send so much that the others can't open a thread and vote.

Roles:

17. What someone's account lets them do always matches the role that the family sees.
18. A sibling who takes mail hears of every change that a moderator makes to who's in the family.

The plan:

19. Nothing counts as my share or my duty unless I backed it or accepted it myself.
20. Every cent of a cost in force is in the plan exactly once: agreed, paid or not covered.
21. A decision and its replacement are never both in force, and what was decided is never rewritten.

Corrections:

22. Nobody but me corrects my proposal.
23. Every earlier version can still be read, just as it was written.
24. My backing only ever counts for the version that I backed.
25. Nobody but me changes my vote.

## Other rules
The family:
- One server is for one family, and people get in only by the moderator's invitation. A moderator whom the server adds is called "Moderator", or "Moderator 2" and so on if that's taken, until they choose a name.
- A name needs a letter or a digit, and can't have a thin space or a hidden character, apart from those that make up an emoji as a phone types it. A word with Latin letters can have only common ones, with accents, digits and ordinary punctuation other than |. So an emoji or another alphabet needs a word of its own.
- Nobody takes, or is invited by, a name that looks like "Parent's funds", or like one that someone else has or had, even someone who was removed. So a newcomer may have to add to theirs, as in "Bo K." Capitals, spaces and punctuation make no difference, and nor do the common Greek and Cyrillic letters that look Latin, or 0 for O and 1 for l. If the capitals are otherwise the same, nor does I for l or rn for m. Accents do.
- Nobody approves a change of name. Someone can go back to a name that they gave up, and an invitation that's taken back frees its name. Someone who already has a name like "Parent's funds" keeps it, but can't go back to it.

Threads:
- A deadline is the midnight that ends the chosen date in the family's time zone, and the date can be from today to a year ahead. Changing the time zone later moves neither a deadline nor the month that a time-out counted toward.
- A thread is urgent if its deadline is less than 96 hours after it started. The form for a new thread warns of an urgent date and gives the first that isn't, and the list, the thread and its first mail all say that it needs everyone. One that was closed before there were urgent threads is never called urgent.
- Whoever started an open thread can withdraw it, as after a wrong date, unless someone else has replied, made a proposal or is backing one, or a time-out has been called.
- A thread is shown in the order of the server's clock. If that's set back by over a minute, a new reply can come above an earlier one.
- What has happened in a thread stays new until its page is on the screen. A tab in the background reads nothing.
- Unsaved typing is kept on its writer's device until they sign out, and nobody else sees it.

Time-outs and statements:
- A day is 24 hours, and two days are 48, even when the clocks change. So the last moment to call a time-out is 72 hours before the deadline.
- Each sibling has their own two time-outs across all threads, for each month in the family's time zone, and they don't carry over. One that is ended early is still spent, and another may be called straight after it.
- Two different threads may be paused at once, and a pause doesn't stop anyone from starting a new thread about the same thing.
- Whoever calls a time-out gives no reason, since that would be having the last word.
- During a pause a sibling may say that they're ready to talk again. Everyone sees that, and it only informs the moderator.
- Replies open again by the clock. Statements appear once the pause's end has been saved, which normally takes a moment. They come in the order of their authors' names, and don't say when they were written.
- If a statement's author is removed, or made a moderator, during the pause, it appears as last saved, and they can no longer take it back.

Deciding:
- A sibling backs one proposal at a time, and can change their mind until the thread closes.
- A thread closes early when a vote leaves everyone who counts behind the same proposal. Taking back an invitation doesn't close it. At the deadline, the decision is the proposal that more than half of those who count are backing, or in an urgent thread all of them. Otherwise the thread closes undecided, and an urgent one says that it needed everyone.
- The moderator can write down, once, how the family settled an undecided thread. That's only words: it never changes the plan, and can't be revisited.
- Everyone who has been a sibling at any time while a thread was open counts in it, whether or not they vote. A newcomer counts from their invitation, even before they accept, and stops only if it's taken back. One who is removed, or made a moderator, still counts with their vote as they left it, and the open thread names them. What they wrote stays, and they don't count in a thread that starts while they're out. In a thread that was open before this rule, counting starts from those who were siblings at the upgrade.
- Counting the votes at a deadline normally takes a moment. Until it's done, the moderator can't change who is in the family, and nobody can answer, mark or revisit a decision that the thread may replace.
- A decision, in its thread and in the record, names those who backed it and then any others who counted, each in the order of the names that they have now. An invitee who counted is marked if their invitation has since been taken back. If an earlier release didn't keep their name, they come last as "someone whose invitation was taken back".

Costs and duties:
- Besides its words, a proposal may have one cost and up to ten duties, which show wherever its words do. A duty has up to 120 characters, and goes to one person.
- A cost is monthly or one-off, from $0.01 to $1,000,000.00. Each payer has one share, in whole cents and above zero. Shares that don't add up to the cost are refused, saying how much they're short or over.
- An amount is typed as 2400, 2400.5 or $2,400.50, whatever the browser's language. A comma can only separate thousands.
- A share or a duty can name only someone who is a sibling when it's proposed or corrected, and has accepted their invitation. A share can also come from Parent's funds.
- "Split equally" fills in the shares of the chosen payers. Spare cents go one each in the order of their names, with Parent's funds last. It fills in nothing if there's less than a cent for each.

Correcting a proposal:
- In an open thread, its author can change, add or take out its words, cost, shares and duties. The result is checked as a new proposal is. It's refused if it changes nothing, and typing an amount another way or reordering the shares is no change. It's also refused while anyone else is backing the proposal, even someone who can no longer vote, and both the proposal and the refusal then tell its author to make a new one. A refusal keeps what was typed, and costs nothing.
- A corrected proposal keeps its number and its place, is marked as corrected, and is decided as last corrected. Its earlier versions are listed oldest first, each with when it was written. Its author loses their own backing, which the form warns of and the proposal then says. The conversation notes each correction, which counts as new.
- Backing is refused if the proposal has been corrected since it was shown. If a correction came while the page was open, the first press backs nothing and says so, and the next press backs it. A double click is one press. Its author isn't stopped by a correction that they saved on that page.

Consent:
- When a proposal is decided, its backers' shares and duties are agreed, as is a share from Parent's funds. Anyone else's are only asked of them, even if they made the proposal. They may accept after declining, but what's agreed can't be declined.
- Their home page says that something is asked until they've answered all of it, or the decision is replaced. So does their closing mail, without the details, unless the decision has already been replaced, or is about to be by a thread whose deadline has passed.
- Only a one-off share that's agreed can be marked paid, or unpaid again.

Revisiting:
- Only a decision that's in force can be revisited, however old it is. That starts an ordinary thread, and each links to the other. Several may be open at once, and one stays open if its decision is replaced meanwhile. One that's withdrawn or undecided replaces nothing.
- A decision, its revisits and their revisits form a line, with just one decision in force: the last to close, or on a tie the one whose thread started later. A thread that runs to its deadline closes then, even if the server is down. This goes by the server's clock, so if that's set back, a new decision can count as the earlier one.
- Only the shares and duties of the decision in force are in the plan, even if it has none. The others stay in the record, marked as replaced, with a link to the one in force. Their answers and paid marks still show, no longer change, and don't carry over. So a revisit's proposal should be for what's left to pay.
- While the decision that's now in force in an open revisit's line has any share or duty, the forms for a proposal and a correction, and the last vote's question, say that those will leave the plan. Each proposal with no cost or duty says that it would leave none, and that an undecided revisit keeps things as they are.

The plan:
- What's asked or declined is listed first, as not covered, with the person's name, and monthly and one-off totals of its own. The plan also mentions every revisit that's open.
- Then, for each sibling by name and for Parent's funds, it shows the agreed monthly total, the agreed one-off total still to pay, and each agreed share and duty, linked to its decision.
- Someone who's no longer a sibling keeps their shares and duties, and is marked as such. They're listed for as long as a decision in force names them.

Mail:
- Everyone else is emailed when a thread starts, is paused, reopens, reaches its last two days or closes, and not for a reply, a proposal or a correction. A mail has the thread's question and nothing that was said. A pause's end isn't announced if the thread has been paused again or has closed by the time that the end is saved. None of this goes to someone who has turned mail off, been removed or not yet accepted.
- When a moderator invites someone new, takes back an invitation, removes someone, lets them back in or changes their role, everyone else in the family is emailed what changed, who changed it and when. Someone who is removed gets that mail too, and any such that was already on its way. It's tried until it goes, however long that takes. None goes to someone who has turned mail off, or hadn't accepted when the change was made. Nor is any sent for a request that leaves everyone's role and place as they were, or when ADMIN_EMAIL adds a moderator.

Each person's quotas:

| What | How much |
|-|-|
| Threads started | 50 in 24 hours |
| Replies in a thread | 1,000, of 250,000 characters in all |
| Proposals in a thread, with each correction counting as one | 50 |
| Names given up | 50 in all |
| Saves of a statement, which can always be taken back | 300 a day |
| Bytes added | 5 MB a day, and 50 MB in all, which is never given back |
| Requests under way | 32 at once, of up to 250 KB each |
| Saves from the page | 20,000 in 24 hours |

- For statements and bytes, a day ends at midnight in UTC, whatever the family's time zone.
- Each thing adds the bytes of its words, and besides those 10,000 for a thread, 100 for a reply, and 200 for a proposal or a correction, with 100 for each share and 500 for each duty. What was saved before there was this quota doesn't count.
- A moderator adds 10,000 each time that they send an invitation, set a role, remove someone or let them back in, even if that changes nothing. Taking back an invitation adds nothing.
- Someone who has used up their bytes can still vote, answer, mark a share paid, call a time-out and write a statement. A moderator can still take back an invitation.
