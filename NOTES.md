# Notes

## Open questions for the owner
Each says what the app does today.

1. **Should a file warn of an objection on another of the applicant's files that's still open, or was referred?** It warns only of withdrawn ones. So if Bo objects, and Ann files the same plan again without withdrawing the first, the second has no warning, and Bo isn't mailed.
2. **Should the other mail to someone who hasn't accepted their invitation say how to get in?** Only the reminder does. The mail that first asks them, and the one about a referral, say to sign in.

## Rules that always hold

### Who sees and does what
- A **visitor** can only join or sign in.
- A **resident** can read the village's limits and the record of their changes, and apply for an exception.
- An **applicant** sees the whole of their own file. Only they can revise it, withdraw it, or ask for a hearing and take that back.
- A **neighbor** sees who is applying, where and why, and the sections beside them that break a limit. They never see another section, a clerk's reason, or anyone else's answer, even one that an earlier neighbor gave for theirs. They see their own due time and nobody else's, and never the record or whether a hearing has been requested.
- A **clerk** sees every file. Only a clerk enters the limits, names or changes a neighbor, and completes or refers a file. On their own application, a clerk is just an applicant.
- On a file's screen, a clerk sees the email address of the applicant and of each named neighbor. Nobody else is sent those, and nor is a clerk on their own file. The same goes for which of those who owe an answer haven't accepted their invitation, except that the applicant reads that in a referred file's record.
- A file's warnings are only for a clerk who isn't its applicant, and only while it's open. They block nothing.
- An **admin** is a clerk who can also give out roles.

### Consent
- A consent survives a revision only if its section gets no taller and no closer to the boundary. That's measured from the last version, and not from what the neighbor agreed to. A consent that has lapsed never comes back.
- A consent does survive such a revision, and an objection stands just while its section is unchanged. Otherwise an answer goes only if its neighbor replaces it, a clerk changes who is beside the section, or the section leaves the plan.
- Silence never counts as consent, however overdue it is.
- A consent covers one section. No plan lists a section twice.
- Nobody is counted as consenting to a fence that's taller or closer than the one that they answered about.
- Only the neighbor named beside a section can answer for it. Not even a clerk can answer for them.
- An answer to an outdated version of the plan is refused.
- A delayed answer never replaces a later one.
- Nobody is the neighbor on their own application.
- Trying a revision names exactly those who would owe an answer if it were filed then.

### Due times
- A neighbor who owes answers on a file has one due time, 14 days of 24 hours after they were last *asked*. Nothing else moves it, not even inviting them again or their accepting.
- They're asked when one of their sections starts to need their answer, by a naming, a revision, a change of limits or their account's being enabled. They're also asked when a revision makes a section that they owe taller or closer.
- From the due time on they're overdue, but can answer while the file is open.

### Limits
- The limits never change without a record of who changed them, when, and the old and new figures. No record is altered or lost.
- A clerk with an open application of their own can't enter or change the limits.
- An open file follows the current limits. A closed file keeps those that it was closed under.

### Files
- A file is complete only if every section that breaks a limit has its neighbor's consent, or the clerk has recorded that it has no neighbor.
- No file is completed on the consent of an account that's disabled.
- No clerk replaces a named neighbor, with another or with nobody, without a reason, which the file's history and any record show.
- Replacing a neighbor whose last answer for that section was an objection, even one that a revision has ended, sets it aside.
- A file is referred to the board only if it's ready to refer: a hearing is requested, the limits are entered, no section needs a neighbor, it isn't ready to complete, and everyone who owes an answer is overdue.
- No file is referred while anyone who owes an answer has had less than 14 days since they were last asked.
- A revision cancels a request for a hearing.
- No clerk completes or refers a file on which they set an objection aside, whatever happens to it later. But a clerk who replaced an objector before that took a reason isn't barred.
- Every change to a plan makes the next version, and nothing else does.
- A file that's complete, referred or withdrawn never changes, and nor does its record. No file is ever deleted.
- Every change to a file adds one entry to its history, which says who did what, when, and to which version. History is never rewritten.
- Every line of a section's "So far" agrees with the file's history, in its time, version and figures. Reading it changes no answer, due time or history, and sends no mail.
- A resident makes at most 200 changes to files in a day, which runs for 24 hours from their first. Applying, revising, answering, withdrawing, asking for a hearing and taking that back each count. Clerks have no limit.

## Other rules that a user would notice
- Lengths are in feet and whole inches. A fence exactly at a limit is within it.
- Front, side and rear yards each have a greatest height and a least distance from the boundary.
- The limits screen lists their changes, newest first, each with the figures that it changed. Saving the same figures records nothing. Limits that were entered before records were kept have none.
- A clerk with an open application is told why they can't set the limits when they try to save them.
- People can apply before the limits are entered, but nobody is asked and no file can be completed until then.
- A plan has 1 to 20 sections. The address and the reason can't be changed after filing.
- A section has one neighbor, so the applicant has to split one that runs past two. If nobody lives beside it, as along a street, the clerk records that, and it needs no consent.
- A section that's renamed or moved to another side of the lot counts as a new one, since it may be beside someone else. Its neighbor has to be named and asked afresh.
- A revision's preview lists someone under "Would need asking again" if it ends their answer, or makes a section that they owe taller or closer.
- Trying a revision saves nothing on the server. One that changes nothing can't be filed.
- An application or a revision that hasn't been filed is kept on the device for that account, even through a sign-out. Filing or discarding it erases that.
- A version is of the whole plan, so an answer to an old one is refused even if its own section didn't change. A revision also clears a tick that hasn't been sent.
- A delayed revision, naming or change of limits is refused if what it changes is different by then. If that was changed and changed back meanwhile, it goes through.
- A delayed request for a hearing, or its taking back, is refused if the plan has been revised. Asking twice changes nothing.
- A referral is refused if the limits are different from those that the clerk saw, or if the file has had any change since, even one that was undone.
- On a neighbor's screen, each section has a list called "So far", folded until it's opened, even on a closed file. Newest first, it has the version that first had the section, each revision that changed its height or distance, each naming of the reader beside it, and each of their answers to it. It starts afresh when the section is renamed, moved, or removed and put back.
- That list has the revisions from before the reader was named. Someone who was replaced and then named again sees their earlier naming and answers too, and nothing of whoever came between. A naming that replaced someone reads like any other, and no line names a clerk.
- A neighbor can change their answer while the file is open. An objection needs a reason. The form says that the applicant and the clerks can read a comment, that the board may also get their name, answer and comment, and that an objection stays on the record even if they change their answer.
- Naming a different neighbor drops the earlier one's answer. A clerk who lives next door may name themselves, and may complete or refer that file, even as its objector.
- The reason for replacing a neighbor can't be blank, and has up to 1,000 characters. Its form says that the board may get it. None is needed for a section that has no neighbor named.
- If an objection is set aside, the objector is mailed, in fixed words and with no link, that a clerk has set it aside and that the clerk's office can say why. The file's screen tells that clerk that another must complete or refer it.
- Any other neighbor who is replaced is mailed, with no link, that a clerk has taken their name off the section and that the clerk's office can say why, but only if it breaks a limit then. That clerk may still complete or refer the file.
- An objection is set aside once. If its neighbor is named there again, they start with no answer.
- A section that's within the limits needs no neighbor named.
- A neighbor needs an account that isn't disabled, or an invitation. While that person is named on a file, their invitation can't be deleted, and can be sent again only under the same name.
- The time of someone who is only invited runs like anyone's. An open file's screen tells a clerk which of those who owe an answer haven't accepted, whether or not their link has expired, and that they can be invited again. If they were invited as a clerk, that takes an admin.
- On an open file, a section that breaks a limit and is beside a disabled account counts as needing a neighbor, whatever was answered, and the file says why. That goes for its tally, the lists and a revision's preview too. The answer is kept, under the usual rules for revisions and for setting aside, and counts again once the account is enabled.
- Disabling or enabling an account adds nothing to a file's history, and doesn't affect a closed file.
- A disabled account gets no mail about files, even as an applicant. Enabling it sends one mail for each open file on which it then owes an answer.
- A neighbor is mailed when a section starts to need their answer, unless they already owed one on that file, so being named beside five sections sends one mail. But a revision that asks them always mails them once.
- A revision that removes, renames or moves sections mails, once, each neighbor whose last answer to one was an objection, even one that a revision had ended. That mail has no link. If the same revision also asks them, they get both mails.
- A withdrawal mails, once and with no link, each neighbor whose last answer to one of its current sections was an objection, even one that a revision had ended. It says that the objection wouldn't carry over to a new application.
- A file warns of each withdrawn file of the same account on which anyone ever objected, newest first, with its address and a link.
- A file also warns of each objection that was a section's last answer when that section was removed, renamed or moved, even one that a revision had ended, with the objector, the section's old name and the comment. Nothing ends that warning while the file is open, not even the objector's consent to the new section. An objection that had been set aside was no longer the section's answer, and isn't warned of.
- Warnings are at the top of a file's screen. The confirmation for completing counts them and repeats their words, without the links.
- An applicant is mailed about an objection, and when their file is complete or referred. Each neighbor who sees a section of a referred file is mailed once too.
- Three days before a due time, someone who still owes gets one reminder. If the server was down they get it late, even if they're overdue by then. A new due time brings a new reminder. If they haven't accepted their invitation when it's sent, it has no link, and says to accept that, or to ask the clerk's office for a new one if it has expired.
- Answers that were owed before there were due times are due 14 days after the first start of a release that has them.
- Due times and reminders add nothing to a file's history.
- A clerk may loosen the limits and then complete someone else's file that this frees of an objection. Nothing is set aside and the objector isn't told, but the record has the objection.
- A complete or referred file has a record, and a withdrawn one doesn't. An answer to a section that turned out to need none is shown too.
- Beside "No answer", the record says if that neighbor hadn't accepted their invitation when the file was referred. It says nothing of that for a file that was referred before this was kept.
- The record's earlier objections are all those that don't still stand, oldest first. If a clerk replaced an objector before that took a reason, it says that the clerk set the objection aside and that no reason was recorded.
- The record lists each other replacement of a neighbor, oldest first, with the section's name then, the neighbor, the clerk, the time and the reason. One from before that took a reason isn't listed, and a record with none says nothing about them.
