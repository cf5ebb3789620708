# Notes

## Open questions
None.

## Rules that must always hold
Who may do what:

| | Sibling | Moderator | Anyone else |
|-|-|-|-|
| Read the threads and the plan | yes | yes | no |
| Start a thread, revisit a decision, and reply | yes | yes | no |
| Call a time-out, and write a statement | yes | no | no |
| Make a proposal, and back one | yes | no | no |
| Correct their own proposal | yes | no | no |
| Accept or decline their own share or duty | yes | no | no |
| Mark their own one-off share paid, or that of Parent's funds | yes | no | no |
| End a pause early | no | yes | no |
| Write down how an undecided thread was settled | no | yes | no |
| Invite and remove people, and give out roles | no | yes | no |

Time-outs:
1. No sibling calls more than two time-outs in a month.
2. A time-out pauses its thread for a day, and nothing makes it longer.
3. A time-out never overlaps another on its thread.
4. A time-out never reaches into the last two days before the deadline.
5. A time-out that is refused costs nothing.
6. Only the moderator ends a pause early.
7. While a thread is paused, nobody adds a reply, a proposal, a correction or a vote to it.

Statements:

8. Nobody else reads my statement before the pause ends, not even the moderator. They can't even tell whether I've written one.
9. I have one statement in each time-out. Only I can write, revise or remove it, and only during the pause.
10. When the pause ends, all of its statements appear together, and from then on none can change.

Deadlines and the record:

11. A thread's deadline never moves, and at the deadline the thread closes.
12. Nobody speaks or votes in someone else's name, or goes by a name that looks like one that someone else has or had. What has been said is never changed or removed, except that a proposal can be corrected (rules 22 to 24).
13. A decision needs more than half of those who count in its thread, and once it is made it stands.
14. Removing a sibling, or making them a moderator, never changes the count in a thread that has already started.
15. A majority never decides a thread against me unless it was open for at least 96 hours.
16. Nobody can send so much that the others can't open a thread and vote.

Roles:

17. What someone's account lets them do always matches the role that the family sees.
18. A sibling who takes mail hears of every change that a moderator makes to who's in the family.

The plan:

19. Nothing counts as my share or my duty unless I backed it or accepted it myself.
20. Every cent of a cost in force is in the plan exactly once: agreed, paid or not covered.
21. A decision and its replacement are never both in force, and what was decided is never rewritten.

Corrections:

22. Nobody but me corrects my proposal.
23. Every earlier version can still be read, just as it was written.
24. My backing only ever counts for the version that I backed.
25. Nobody but me changes my vote.

## Other rules
- One server is for one family, and people get in only by the moderator's invitation.
- The moderator isn't one of the siblings. They take no side, so have no time-outs, statements or proposals, and can't vote.
- Nothing stops the moderator from running the server, but they could then read sealed statements in its files, and see in its log who has written one.
- No two people go by names that look alike. Capitals, spaces and punctuation make no difference, and nor do the common Greek and Cyrillic letters that look Latin, or 0 for O and 1 for l. If the capitals are otherwise the same, nor does I for l or rn for m. Accents do.
- A name never passes from one person to another, so a newcomer whose name someone once used has to add to it, as in "Bo K." Someone can go back to a name that they gave up. One who has been removed keeps theirs. An invitation that's taken back frees its name.
- Nobody approves a change of name. So one that's written wholly in a rare alphabet, such as Lisu's "ꓐꓳ", can pass for someone else's.
- A moderator whom the server adds is called "Moderator", or "Moderator 2" and so on if that's taken, until they choose a name.
- A name needs a letter or a digit. It can't have a hidden character or a thin space. A word with Latin letters can have only common ones, with accents, digits and ordinary punctuation other than |. So an emoji or another alphabet needs a word of its own. The hidden characters that make up an emoji, as a phone types it, are allowed.
- Nobody takes, or is invited by, a name that looks like "Parent's funds". Someone who already has one keeps it, but can't go back to it once they've given it up.
- A day is 24 hours, and two days are 48, even when the clocks change. So the last moment to call a time-out is 72 hours before the deadline.
- A deadline is the midnight that ends the chosen date in the family's time zone. The date can be from today to a year ahead. Changing the time zone later doesn't move it.
- Each sibling has their own two time-outs, across all threads, and they don't carry over.
- Two different threads may be paused at once, and a pause doesn't stop anyone from starting a new thread about the same thing.
- A time-out counts toward the month that it was in the family's time zone when it was called. Changing the time zone later doesn't move it.
- A time-out that is ended early is still spent, and another may be called straight after it.
- Whoever calls a time-out gives no reason, since that would be having the last word.
- Statements appear once the pause's end has been saved, which normally takes a moment. Replies open by the clock.
- Statements appear in the order of their authors' names, and don't say when they were written.
- If a statement's author is removed, or made a moderator, during the pause, it appears as last saved, and they can no longer take it back.
- A thread is shown in the order of the server's clock. If that's set back by over a minute, a new reply can come above an earlier one.
- What has happened in a thread stays new until its page is on the screen. A tab in the background reads nothing.
- Only what was saved appears. Unsaved typing is kept on its writer's device until they sign out.
- During a pause a sibling may say that they're ready to talk again. Everyone sees that, and it only informs the moderator.
- A sibling backs one proposal at a time, and can change their mind until the thread closes.
- A thread closes early once everyone who counts backs the same proposal. Otherwise, at the deadline, a proposal that more than half of them back, and not just of those who voted, is the decision, unless the thread is urgent. If there is no decision, the moderator can write down, once, how the family settled it.
- A thread is urgent if its deadline is less than 96 hours after it started. It's decided only if everyone who counts backs the same proposal, and otherwise closes at its deadline, saying that it needed everyone. The form for a new thread warns of an urgent date and gives the first that isn't, and the list, the thread and its first mail all say that it needs everyone. Time-outs work in it as in any other. A thread that an earlier release closed keeps its outcome, and is never called urgent.
- Everyone who has been a sibling at any time while a thread was open counts in it. One who is removed, or made a moderator, still counts there with their vote as they left it, and the open thread names them. They can change it only if they're a sibling again while it's open. They don't count in a thread that starts while they're out, and what they wrote stays.
- The moderator can invite someone in the middle of a thread. A newcomer counts from their invitation, even before they accept, and stops counting only if it's taken back. Only a vote closes a thread early, so taking one back doesn't.
- A decision, in its thread and in the record, names those who backed it and then any others who counted, each in the order of the names that they have now. An invitee who counted is marked if their invitation has since been taken back. If an earlier release took it back, their name wasn't kept, so they come last as "someone whose invitation was taken back".
- In a thread that an earlier release left open, counting starts from those who were siblings at the upgrade.
- Who counts is fixed at the deadline. So until its votes have been counted, which normally takes a moment, the moderator can't change who is in the family.
- Each person can start 50 threads in 24 hours, and give up 50 names in all. In each thread, they can make 50 proposals, with each correction counting as one, and send 1,000 replies, of 250,000 characters in all.
- Each person can add 5 MB in a day and 50 MB in all. Each thing counts the bytes of its words, and besides those 10,000 for a thread, 100 for a reply, and 200 for a proposal or a correction, with 100 for each share and 500 for each duty. A moderator's change to who's in the family counts 10,000. What an earlier release saved doesn't count. Someone who has used theirs up can still vote, answer, call a time-out and write a statement.
- A sibling can save a statement 300 times in a day, and can always take it back. For this limit and the one above, a day ends at midnight in UTC.
- Each person can have 32 requests under way at once, of up to 250 KB each, and make 20,000 saves from the page in 24 hours.
- Whoever started a thread can withdraw it, as after a wrong date, unless someone else has replied, made a proposal or is backing one, or a time-out has been called.
- Everyone else is emailed when a thread starts, is paused, reopens, has two days left or closes. A mail has the thread's question and nothing that was said. A pause's end isn't announced if the thread has been paused again or has closed by then. Such a mail doesn't go to someone who has turned it off, been removed or not yet accepted.
- When a moderator invites someone new, takes back an invitation, removes someone, lets them back in or changes their role, everyone else in the family is emailed what changed, who changed it and when. Someone who is removed gets that mail too, and any such that was already on its way. None goes to someone who has turned mail off, or hadn't accepted when the change was made. It's tried until it goes, however long that takes.
- No such mail is sent for a request that changes nothing, for an invitation that's sent again with the same role, when an invitee's name is corrected, or when ADMIN_EMAIL adds a moderator.

Costs and duties:
- Besides its words, a proposal may have one cost and up to ten duties. They show wherever its words do, and only a correction changes them.
- A cost is monthly or one-off, from $0.01 to $1,000,000.00. Each payer has one share, in whole cents and above zero. Shares that don't add up to the cost are refused, saying how much they're short or over.
- An amount is typed as 2400, 2400.5 or $2,400.50, whatever the browser's language. A comma can only separate thousands.
- A duty has up to 120 characters, and goes to one person.
- A share or a duty can name only someone who is a sibling when it's proposed or corrected, and has accepted their invitation. A share can also come from Parent's funds.
- "Split equally" fills in the shares of the chosen payers. Spare cents go one each in the order of their names, with Parent's funds last. It fills in nothing if there's less than a cent for each.

Correcting a proposal:
- Its author can change, add or take out its words, cost, shares and duties, while they're a sibling and the thread is neither paused nor closed. The result is checked as a new proposal is, so a share or a duty of someone who's no longer a sibling has to go to someone else.
- One that changes nothing is refused. Typing an amount another way, or having the same shares in another order, is no change.
- The proposal keeps its number and its place, and is marked as corrected. Everyone in the family can open its earlier versions, oldest first, each with when it was written. A decision has it as last corrected.
- It's refused while anyone but its author is backing the proposal, even someone who can no longer vote. The proposal and the refusal tell its author why, and that they can make a new one. A refusal keeps what was typed, and uses none of their 50.
- A correction takes away its author's own backing. The form warns of this, and the proposal says so afterward.
- Backing is refused if the proposal has been corrected since it was shown. If that happened while the page was open, the first press backs nothing and says so, whatever else has happened there, and the next press backs it. A double click is one press. Its author isn't stopped by a correction that they saved on that page.
- The conversation notes each correction, which counts as new. No mail is sent.

Consent:
- When a proposal is decided, its backers' shares and duties are agreed, as is a share from Parent's funds. Anyone else's are only asked of them, even if they made the proposal.
- Their closing mail says that something is asked, without the details, unless the decision has already been replaced, or is about to be by a thread whose deadline has passed. Their home page says so until they've answered all of it, or the decision is replaced.
- Only they can accept or decline each, while they're a sibling. They may accept after declining. What's agreed can't be declined.
- A sibling can mark their own agreed one-off share paid, or unpaid again. Any sibling can do so for Parent's funds.

Revisiting:
- Only a decision that's in force can be revisited, however old it is. That starts an ordinary thread, and each links to the other. Several may be open at once, and one stays open if its decision is replaced meanwhile.
- A decision, its revisits and their revisits form a line, with just one decision in force: the last to close, or on a tie the one whose thread started later. A thread that runs to its deadline closes then, even if the server is down. This goes by the server's clock, so if that's set back, a new decision can count as the earlier one.
- Only the shares and duties of the decision in force are in the plan, even if it has none. The others stay in the record, marked as replaced, with a link to the one in force. Their answers and paid marks still show, no longer change, and don't carry over.
- While the decision that an open revisit would replace has any share or duty, the forms for a proposal and a correction, and the last vote's question, say that those will leave the plan. Each proposal with no cost or duty says that it would leave none, and that an undecided revisit keeps things as they are. This goes by the decision that's in force now, which may not be the one that was revisited.
- What someone paid under a replaced decision doesn't count toward its replacement, whose one-off shares all start unpaid. So a revisit's proposal should be for what's left.
- Between a revisit's deadline and its count, which normally takes a moment, nobody can answer, mark or revisit the decision that it may replace.
- A revisit that's withdrawn or undecided replaces nothing. A moderator's settlement is only words: it never changes the plan, and can't be revisited.

The plan:
- What's asked or declined is listed first, as not covered, with the person's name, and monthly and one-off totals of its own.
- Then, for each sibling by name and for Parent's funds, it shows the agreed monthly total, the agreed one-off total still to pay, and each agreed share and duty, linked to its decision.
- Someone who's no longer a sibling keeps their shares and duties, and is marked as such. They're listed for as long as a decision in force names them.
- It mentions every revisit that's open.
