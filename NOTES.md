# Notes

## Open questions for the owner
Each says what the app does today.

1. **Should an objector be told when their section leaves the plan?** They aren't. If the applicant renames or moves a section, it counts as new, so its objection goes without being set aside. One clerk can then record that nobody lives there, and complete the file. The history shows each step. The alternative is to mail the objector, or to treat a renamed section as the same one.
2. **May a clerk who loosens the limits complete a file that this frees of an objection?** Yes, if the file isn't their own. The change of limits is recorded, but nothing is set aside and the objector isn't told. The alternative is to treat that as setting the objection aside.
3. **Should a revision also mail someone whom it *newly* asks, if they already owe another answer?** It doesn't. That's when a section of theirs that had no answer starts to break a limit. Only those whom the preview lists under "Would need asking again" are always mailed.

## Rules that always hold

### Who sees and does what
- A **visitor** can only join or sign in.
- A **resident** can read the village's limits and the record of their changes, and apply for an exception.
- An **applicant** sees the whole of their own file. Only they can revise it or withdraw it.
- A **neighbor** sees who is applying, where and why, and the sections beside them that break a limit. They never see another section, or anyone else's answer, even one that an earlier neighbor gave for theirs.
- A **clerk** sees every file. Only a clerk enters the limits, names or changes a neighbor, and marks a file complete. On their own application, a clerk is just an applicant.
- On a file's screen, a clerk sees the email address of the applicant and of each named neighbor. Nobody else is sent those, and nor is a clerk on their own file.
- An **admin** is a clerk who can also give out roles.

### Consent
- A consent survives a revision only if its section gets no taller and no closer to the boundary. That's measured from the last version, and not from what the neighbor agreed to. A consent that has lapsed never comes back.
- A consent does survive such a revision, and an objection stands just while its section is unchanged. Otherwise an answer goes only if its neighbor replaces it, a clerk changes who is beside the section, or the section leaves the plan.
- A consent covers one section. No plan lists a section twice.
- Nobody is counted as consenting to a fence that's taller or closer than the one that they answered about.
- Only the neighbor named beside a section can answer for it. Not even a clerk can answer for them.
- An answer to an outdated version of the plan is refused.
- A delayed answer never replaces a later one.
- Nobody is the neighbor on their own application.
- Trying a revision names exactly those who would owe an answer if it were filed then.

### Limits
- The limits never change without a record of who changed them, when, and the old and new figures. No record is altered or lost.
- A clerk with an open application of their own can't enter or change the limits.
- An open file follows the current limits. A closed file keeps those that it was closed under.

### Files
- A file is complete only if every section that breaks a limit has its neighbor's consent, or the clerk has recorded that it has no neighbor.
- No file is completed on the consent of an account that's disabled.
- Replacing a neighbor whose last answer for that section was an objection, even one that a revision has ended, sets it aside. That needs a reason, which the file's history shows.
- No clerk completes a file on which they set an objection aside, whatever happens to it later.
- Every change to a plan makes the next version, and nothing else does.
- A file that's complete or withdrawn never changes, and no file is ever deleted.
- Every change to a file adds one entry to its history, which says who did what, when, and to which version. History is never rewritten.
- A resident makes at most 200 changes to files in a day, which runs for 24 hours from their first. Applying, revising, answering and withdrawing each count. Clerks have no limit.

## Other rules that a user would notice
- Lengths are in feet and whole inches. A fence exactly at a limit is within it.
- Front, side and rear yards each have a greatest height and a least distance from the boundary.
- The limits screen lists their changes, newest first, each with the figures that it changed. Saving the same figures records nothing. Limits that were entered before records were kept have none.
- A clerk with an open application is told why they can't set the limits when they try to save them.
- People can apply before the limits are entered, but nobody is asked and no file can be completed until then.
- A plan has 1 to 20 sections. The address and the reason can't be changed after filing.
- A section has one neighbor, so the applicant has to split one that runs past two. If nobody lives beside it, as along a street, the clerk records that, and it needs no consent.
- A section that's renamed or moved to another side of the lot counts as a new one, since it may be beside someone else. Its neighbor has to be named and asked afresh.
- Trying a revision saves nothing on the server. One that changes nothing can't be filed.
- An application or a revision that hasn't been filed is kept on the device for that account, even through a sign-out. Filing or discarding it erases that.
- A version is of the whole plan, so an answer to an old one is refused even if its own section didn't change. A revision also clears a tick that hasn't been sent.
- A delayed revision, naming or change of limits is refused if what it changes is different by then. If that was changed and changed back meanwhile, it goes through.
- A neighbor can change their answer while the file is open. An objection needs a reason, which the applicant and the clerks can read.
- Naming a different neighbor drops the earlier one's answer. A clerk who lives next door may name themselves.
- The reason for setting an objection aside can't be blank, and has up to 1,000 characters. The objector is mailed, in fixed words and with no link, that a clerk has set it aside and that the clerk's office can say why. The file's screen tells that clerk that another must complete it.
- An objection is set aside once. If its neighbor is named there again, they start with no answer.
- A section that's within the limits needs no neighbor named.
- A neighbor needs an account that isn't disabled, or an invitation. While that person is named on a file, their invitation can't be deleted, and can be sent again only under the same name.
- On an open file, a section that breaks a limit and is beside a disabled account counts as needing a neighbor, whatever was answered, and the file says why. That goes for its tally, the lists and a revision's preview too. The answer is kept, under the usual rules for revisions and for setting aside, and counts again once the account is enabled.
- Disabling or enabling an account adds nothing to a file's history, and doesn't affect a closed file.
- A disabled account gets no mail about files, even as an applicant. Enabling it sends one mail for each open file on which it then owes an answer.
- A neighbor is mailed when a section starts to need their answer, unless they already owed one on that file, so being named beside five sections sends one mail. But a revision that asks them again, by ending an answer of theirs on a section that needs one, always mails them once.
- An applicant is mailed about an objection, and when their file is complete.
