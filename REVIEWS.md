# Reviews
The owner has decided gaps 1 to 16. Gaps 1, 2, 5, 9, 11 and 12 led to changes, which NOTES.md has, and it now gives the exception in 15. The rest stand as they're described.

## 2027-01-09, at e81f2f2
**I found no bug.** The gaps below are for the owner to decide.

### What I tried
- **The built server:** reading a file as a visitor, a stranger and a neighbor; 60 races between completing, revising and objecting; 20 sections with 1,000-character comments; 2,000 revisions of one file; a change of limits over 3,000 open files, which took 0.08 s; and a kill and restart.
- **The page, in scenes:** a tick or an open dialog while the plan or the neighbor changes; canceled confirmations; an old draft, and drafts on two files, with two accounts on one device, and against a revision from elsewhere; a lost reply to an application; and the docket's order.
- **Odd cases:** names with spaces and combining accents, markup in a comment, a comment of only a zero-width space, the largest section id, a clock that's set back, and someone who is invited and tries to join.

### Gaps for the owner to decide
NOTES.md or README.md allows each of these, but each could hurt someone. I saw them all, and the worst is first. Ann has applied for an 8 ft Patio where the limit is 6 ft, Bo is named beside it, and Cal and Dee are clerks.

1. **One clerk can complete a file without a neighbor who hasn't answered yet.** Bo is asked. The same day, Dee records that nobody lives there, and completes the file. She can also name herself and consent. It takes no reason or second clerk. Bo isn't mailed, his link says "Nothing here needs your answer", and the record doesn't mention him. *Should replacing someone who has been asked take a reason, and a mail?*
2. **Renaming a section gets round the rules for setting an objection aside.** Bo objects. Ann adds a space to the end of "Patio", and changes nothing else. The section looks the same, but Dee's screen says "The clerk hasn't named a neighbor here", and only its History tab has the objection. She records that nobody lives there and completes the file, with no reason or second clerk. Bo is mailed that the section "has left the plan", and the record has his objection. *Should the clerk be warned, or the objection follow the section?*
3. **Disabling an objector for a moment stops the mail that tells them.** Bo objects. Dee disables him, sets his objection aside and enables him, and Cal completes the file. Bo is never mailed, the file leaves his list, and its history doesn't show the disabling. A clerk who is the applicant can do the same around the renaming in gap 2, though on their own file they're meant to be "just an applicant". *Should that mail wait until the account is enabled? Should a clerk be able to disable a neighbor on their own file?*
4. **One clerk can get past an objection by changing the limits and changing them back.** Bo objects. Dee raises the limit to 8 ft, completes the file, and puts it back to 6 ft. Bo isn't mailed, and the file leaves his list. Both changes are on the limits screen. *Should that count as setting the objection aside?*
5. **The board can be told "No answer" of someone who couldn't sign in.** The neighbor is only invited, and never accepts. On day 11 the reminder says to sign in, though the link has expired. Dee refers the file on day 15. Her screen warns her, but the record says only "No answer. It was due…". *Should the record say that they never accepted, and the reminder say how to get in?*
6. **A long mail outage loses the mail that asks a neighbor, while their time runs.** The relay is down for four days, from when Ann's revision asks Bo again. That mail never comes, and his first is the reminder, with three days left. *Should the mail be tried until he's due, or a clerk be told that it failed?*
7. **An applicant can send a neighbor about 200 mails a day.** Ann raised Patio by an inch 199 times, and Bo got 199 mails. *Should those be limited?*
8. **A delayed call can undo a later one of the applicant's.** Ann asks for a hearing and takes that back, and then an earlier request of hers arrives. The file becomes ready to refer. Likewise, a delayed revision to 9 ft went through after she had gone to 9 ft and back to 8 ft, and ended Bo's new consent. Both need a call that's held up for a long time. *Should they be refused, as a delayed answer is?*

## 2027-01-09, at dbc03c2
**I found no bug.** I looked where the review above didn't, and its eight gaps still stand.

### What I tried
- **Upgrades:** I built four earlier releases (bef21e3, 475244a, 615f212 and 32401e5), saved open, complete and withdrawn files with each, and started today's server on that data. I checked the due times, records and "So far", and sent an answer from a tab that was left open. From the first release I also carried over queued mail and a disabled neighbor.
- **The built page in Chromium:** 20 open "So far" lists, two half-written answers through a reload, a section that goes while its answer is typed, double clicks, odd figures, nine tabs, a 340 px phone, another time zone, and printing a record in dark mode. With 3,000 people, 3,000 files and 1,000 versions of a 20-section plan, no screen that I timed took over 3 s.
- **Accounts and mail:** inviting someone who has an account, is disabled or outranks the clerk; odd addresses; a relay that refuses one recipient; demoting or disabling someone whose screen is open; and the HTML that a visitor and a neighbor are first sent.
- **Scenes:** screens left open past a due time, another person signing in over an ended session, two clerks editing one limit, and an answer whose reply is lost.
- **Not tried:** the Dockerfile and backups, since `stet deploy docker` needs a tool that wasn't installed. `stet release` passed, but couldn't do `--verify` for a like reason.

### More gaps for the owner to decide
I saw them all, and the worst is first. The people and the Patio are as above, and the numbers go on from there.

9. **Withdrawing and applying again leaves no trace of an objection.** Bo objects. Ann withdraws, and files the same plan at the same address. Nothing on the new file points to the old one. Dee records that nobody lives there and completes it, with no reason or second clerk. Unlike in gap 2, Bo gets no mail at all, and the record has no earlier objection. *Should a withdrawal mail an objector, and a file show earlier ones for its address?*
10. **A clerk can still bend the limits for their own fence.** Bo objects to Dee's 8 ft fence. She withdraws, raises the limit to 8 ft, and applies again. Cal completes the file, which now needs no consent, and she puts the limit back. Both changes are on the limits screen, but the record has no objection, and doesn't say who set its limits. *Should the completing clerk be told that the applicant set them?*
11. **A neighbor isn't told that the board will read their comment.** The form says "Only the applicant and the clerks can read it." If the file is referred, the record that's printed for the board has the comment and their name. A record also has any objection that they took back. *Should the form say so?*
12. **One clerk can turn a consent into a referral.** Bo and the other neighbor have consented. Dee names herself in Bo's place, which takes no reason, and objects. Ann asks for a hearing, and Dee refers the file herself. Bo isn't mailed, and the board's record doesn't mention him or his consent. *Should a clerk who is a file's neighbor be able to close it?*
13. **Nobody can close a file whose applicant has gone.** Dee disables an applicant. The file's screen doesn't say so, the file still "needs a clerk", and the neighbors whom she names are mailed to answer. Only the applicant can withdraw it or ask for a hearing, so once Bo objects, a clerk can close it only by getting round him and completing it. Junk applications, which anyone can join and file, have no other way off the docket either. *Should a clerk be able to dismiss a file, with a reason?*
14. **A neighbor's 14 days run while the server is down.** Bo is asked, Ann asks for a hearing, and the server is down from that day until day 15. At the start he's sent his reminder, and Dee refers the file within seconds. He had almost no time in which he could answer. *Should a referral wait three days after a late reminder?*
15. **A clerk who replaced an objector under an early release can complete that file.** Under bef21e3 or 475244a, Bo objects and Dee names another neighbor, who consents. After the upgrade Dee completes the file, and its record says that she set his objection aside. NOTES.md says that no clerk does that, with no exception. I don't count it as a bug, since the ticket in 17d4106 says that "nothing is worked out for what happened before this change". *Should she be barred, or NOTES.md give the exception?*
16. **The first admin is called "Admin" for good.** A file that they complete has a record that says "by Admin", and no screen changes the name of anyone who has an account. *Should an admin be asked for their name?*
