# Reviews

## 2027-01-09, at e81f2f2
**I found no bug.** The gaps below are for the owner to decide.

### What I tried
- **The built server:** reading a file as a visitor, a stranger and a neighbor; 60 races between completing, revising and objecting; 20 sections with 1,000-character comments; 2,000 revisions of one file; a change of limits over 3,000 open files, which took 0.08 s; and a kill and restart.
- **The page, in scenes:** a tick or an open dialog while the plan or the neighbor changes; canceled confirmations; an old draft, and drafts on two files, with two accounts on one device, and against a revision from elsewhere; a lost reply to an application; and the docket's order.
- **Odd cases:** names with spaces and combining accents, markup in a comment, a comment of only a zero-width space, the largest section id, a clock that's set back, and someone who is invited and tries to join.

### Gaps for the owner to decide
NOTES.md or README.md allows each of these, but each could hurt someone. I saw them all, and the worst is first. Ann has applied for an 8 ft Patio where the limit is 6 ft, Bo is named beside it, and Cal and Dee are clerks.

1. **One clerk can complete a file without a neighbor who hasn't answered yet.** Bo is asked. The same day, Dee records that nobody lives there, and completes the file. She can also name herself and consent. It takes no reason or second clerk. Bo isn't mailed, his link says "Nothing here needs your answer", and the record doesn't mention him. *Should replacing someone who has been asked take a reason, and a mail?*
2. **Renaming a section gets round the rules for setting an objection aside.** Bo objects. Ann adds a space to the end of "Patio", and changes nothing else. The section looks the same, but Dee's screen says "The clerk hasn't named a neighbor here", and only its History tab has the objection. She records that nobody lives there and completes the file, with no reason or second clerk. Bo is mailed that the section "has left the plan", and the record has his objection. *Should the clerk be warned, or the objection follow the section?*
3. **Disabling an objector for a moment stops the mail that tells them.** Bo objects. Dee disables him, sets his objection aside and enables him, and Cal completes the file. Bo is never mailed, the file leaves his list, and its history doesn't show the disabling. A clerk who is the applicant can do the same around the renaming in gap 2, though on their own file they're meant to be "just an applicant". *Should that mail wait until the account is enabled? Should a clerk be able to disable a neighbor on their own file?*
4. **One clerk can get past an objection by changing the limits and changing them back.** Bo objects. Dee raises the limit to 8 ft, completes the file, and puts it back to 6 ft. Bo isn't mailed, and the file leaves his list. Both changes are on the limits screen. *Should that count as setting the objection aside?*
5. **The board can be told "No answer" of someone who couldn't sign in.** The neighbor is only invited, and never accepts. On day 11 the reminder says to sign in, though the link has expired. Dee refers the file on day 15. Her screen warns her, but the record says only "No answer. It was due…". *Should the record say that they never accepted, and the reminder say how to get in?*
6. **A long mail outage loses the mail that asks a neighbor, while their time runs.** The relay is down for four days, from when Ann's revision asks Bo again. That mail never comes, and his first is the reminder, with three days left. *Should the mail be tried until he's due, or a clerk be told that it failed?*
7. **An applicant can send a neighbor about 200 mails a day.** Ann raised Patio by an inch 199 times, and Bo got 199 mails. *Should those be limited?*
8. **A delayed call can undo a later one of the applicant's.** Ann asks for a hearing and takes that back, and then an earlier request of hers arrives. The file becomes ready to refer. Likewise, a delayed revision to 9 ft went through after she had gone to 9 ft and back to 8 ft, and ended Bo's new consent. Both need a call that's held up for a long time. *Should they be refused, as a delayed answer is?*
