# Notes

These are the portal's rules, by subject. Those under **Always** must always hold. The rest are those that a user would notice, and that neither SPEC.md nor README.md gives.

## Who sees and does what
**Always**
- A **visitor** can only join or sign in.
- A **resident** can read the village's limits and the list of their changes, and apply for an exception.
- An **applicant** sees the whole of their own file. Only they can revise it, withdraw it, or ask for a hearing and take that back.
- A **neighbor** sees who is applying, where and why, the sections beside them that break a limit, and their own due time. They never see another section, a clerk's reason, the record, whether a hearing is requested, or anyone else's due time or answer, even one that an earlier neighbor gave for their section.
- A **clerk** sees every file. Only a clerk enters the limits, names or replaces a neighbor, and completes or refers a file. On their own application, a clerk is just an applicant.
- An **admin** is a clerk who can also give out roles.
- Only a clerk who isn't its applicant is sent a file's warnings, the email addresses of its applicant and named neighbors, and which of those who owe an answer haven't accepted their invitation. The applicant learns that last only from a referred file's record.

## Limits
**Always**
- The limits never change without a record of who changed them, when, and the old and new figures. No such record is altered or lost.
- A clerk with an open application of their own can't enter or change the limits, and is told why when they try.
- An open file follows the current limits. A closed file keeps those that it was closed under.

**Also**
- Front, side and rear yards each have a greatest height and a least distance from the boundary, in feet and whole inches. A fence exactly at a limit is within it.
- The limits screen lists their changes, newest first, each with the figures that it changed. Saving the same figures records nothing.
- People can apply before the limits are entered, but nobody is asked and no file can be completed until then.

## Files and their history
**Always**
- A file that's complete, referred or withdrawn never changes, and nor does its record. No file is ever deleted.
- Every change to a file adds one entry to its history, which says who did what, when, and to which version. Nothing else adds one, such as a due time, a reminder or a change to an account. History is never rewritten.
- A resident makes at most 200 changes to files in a day, which runs for 24 hours from their first. Applying, revising, answering, withdrawing, asking for a hearing and taking that back each count. Clerks have no limit.

**Also**
- The address and the reason can't be changed after filing.
- A delayed revision, naming or change of limits is refused if what it changes is different by then.

## Plans and revisions
**Always**
- Every change to a plan makes the next version, and nothing else does.
- No plan lists a section twice, so a consent covers one section.
- Trying a revision names exactly those who would owe an answer if it were filed then.

**Also**
- A plan has 1 to 20 sections.
- A section that's renamed, even by one space, or moved to another side of the lot counts as a new one, since it may be beside someone else. Its neighbor has to be named and asked afresh.
- A revision's preview lists someone under "Would need asking again" if it ends their answer, or makes a section that they owe taller or closer.
- Trying a revision saves nothing on the server. One that changes nothing can't be filed.
- An application or a revision that hasn't been filed is kept on the device for that account, even through a sign-out. Filing or discarding it erases that.

## Answers
**Always**
- Only the neighbor named beside a section can answer for it. Not even a clerk can answer for them.
- An answer to an outdated version of the plan is refused, even if its own section didn't change. A delayed answer never replaces a later one.
- A consent survives a revision just if its section gets no taller and no closer to the boundary. That's measured from the last version, and not from what the neighbor agreed to. A consent that has lapsed never comes back.
- An objection stands just while its section is unchanged.
- Otherwise an answer goes only if its neighbor replaces it, a clerk changes who is beside the section, or the section leaves the plan.
- Nobody is counted as consenting to a fence that's taller or closer than the one that they answered about.
- Silence never counts as consent, however overdue it is.

**Also**
- A neighbor can change their answer while the file is open. An objection needs a reason.
- The form says that the applicant and the clerks can read a comment, that the board may also get the neighbor's name, answer and comment, and that an objection stays on the record even if they change their answer.
- A revision clears a tick that hasn't been sent.

## Naming and replacing a neighbor
A section's *objector* is its neighbor, if their last answer to it was an objection, even one that a revision has ended.

**Always**
- Nobody is the neighbor on their own application.
- No clerk replaces a named neighbor, with another or with nobody, without a reason, which the file's history and any record show.
- Replacing an objector sets their objection aside. That clerk never completes or refers that file, whatever happens to it later. "Data from earlier releases" has the one exception.

**Also**
- A section has one neighbor, so the applicant has to split one that runs past two. If nobody lives beside it, as along a street, the clerk records that, and it needs no consent. A section that's within the limits needs no neighbor named.
- A neighbor needs an account that isn't disabled, or an invitation. A clerk who lives next door may name themselves.
- The reason for replacing a neighbor can't be blank, and has up to 1,000 characters. Its form says that the board may get it. None is needed for a section that has no neighbor named.
- Replacing a neighbor drops their answer. If they're named there again they start with none, so an objection is set aside only once.
- The file's screen tells a clerk who has set an objection aside that another must complete or refer it.

## Invited and disabled neighbors
**Always**
- No file is completed on the consent of an account that's disabled.

**Also**
- While someone is named on a file, their invitation can't be deleted, and can be sent again only under the same name.
- An open file's screen tells a clerk which of those who owe an answer haven't accepted, whether or not their link has expired, and that they can be invited again. If they were invited as a clerk, that takes an admin.
- On an open file, a section that breaks a limit and is beside a disabled account counts as needing a neighbor, whatever was answered, and the file says why. That goes for its tally, the lists and a revision's preview too. The answer is kept, under the usual rules for revisions and for setting aside, and counts again once the account is enabled.

## Due times
**Always**
- A neighbor is *asked* when one of their sections starts to need their answer, by a naming, a revision, a change of limits or their account's being enabled. They're also asked when a revision makes a section that they owe taller or closer.
- A neighbor who owes answers on a file has one due time, 14 days of 24 hours after they were last asked, even if they're only invited. Nothing else moves it, not even inviting them again or their accepting.
- From the due time on they're overdue, but can answer while the file is open.

## Completing and referring
**Always**
- A file is complete only if every section that breaks a limit has its neighbor's consent, or the clerk has recorded that it has no neighbor.
- A file is referred to the board only if a hearing is requested, the limits are entered, no section needs a neighbor, it isn't ready to complete, and everyone who owes an answer has had 14 days since they were last asked.
- A revision cancels a request for a hearing.

**Also**
- A delayed request for a hearing, or its taking back, is refused if the plan has been revised. Asking twice changes nothing.
- A referral is refused if the limits are different from those that the clerk saw, or if the file has had any change since, even one that was undone.

## Mail
- A neighbor who is asked by a naming or a change of limits is mailed, unless they already owed an answer on that file. So being named beside five sections sends one mail. A revision always mails those whom it asks, once. Enabling an account sends one mail for each open file on which it then owes an answer.
- Three days before each due time, someone who still owes gets one reminder. If the server was down they get it late, even if they're overdue by then. If they haven't accepted their invitation when it's sent, it has no link, and says to accept that, or to ask the clerk's office for a new one if it has expired.
- An applicant is mailed about an objection, and when their file is complete or referred. Each neighbor who sees a section of a referred file is mailed once too, with a link to their own request.
- These four are mailed with no link, since they may no longer be able to open the file:
  - An objector who is replaced is told that a clerk has set their objection aside, and that the clerk's office can say why.
  - Any other neighbor who is replaced is told that a clerk has taken their name off the section, and that the clerk's office can say why, but only if it breaks a limit then.
  - The objector of any section that a revision removes, renames or moves is told so, once. If the same revision also asks them, they get both mails.
  - The objector of any current section of a file that's withdrawn is told so, once, and that the objection wouldn't carry over to a new application.
- Mail about files is in fixed words. A disabled account gets none, even as an applicant.

## Warnings
**Always**
- Only an open file has warnings, and they block nothing.

**Also**
- A file warns of each withdrawn file of the same account on which anyone ever objected, newest first, with its address and a link.
- It also warns of each section that had an objector when it was removed, renamed or moved, in the order that they left, with the objector, the section's old name and the comment. Nothing ends that warning while the file is open, not even the objector's consent to the new section. An objection that had already been set aside isn't warned of.
- Warnings are at the top of a file's screen. The confirmation for completing counts them and repeats their words, without the links.

## A section's "So far"
**Always**
- Every line agrees with the file's history, in its time, version and figures. Reading it changes nothing, and sends no mail.

**Also**
- On a neighbor's screen, each section has this list, folded until it's opened, even on a closed file. Newest first, it has the version that first had the section, each revision that changed its height or distance, each naming of the reader beside it, and each of their answers to it. It starts afresh when the section is renamed, moved, or removed and put back.
- It has the revisions from before the reader was named. Someone who was replaced and then named again sees their earlier naming and answers too, and nothing of whoever came between. A naming that replaced someone reads like any other, and no line names a clerk.

## The record
- A complete or referred file has a record, and a withdrawn one doesn't. It shows every section's answer, even one that turned out not to be needed.
- Beside "No answer", it says if that neighbor hadn't accepted their invitation when the file was referred.
- Its earlier objections are all those that don't still stand, oldest first.
- It lists each replacement of a neighbor that set no objection aside, oldest first, with the section's name then, the neighbor, the clerk, the time and the reason. A record with none says nothing about them.

## Data from earlier releases
- An answer that was owed before there were due times is due 14 days after the first start of a release that has them.
- If a clerk replaced an objector before that took a reason, the record says that the clerk set the objection aside and that no reason was recorded, and that clerk isn't barred from closing the file. A record doesn't list any other replacement that took no reason.
