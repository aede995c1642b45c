# Consent Along the Fence

This is a village clerk's portal for fence exceptions. A homeowner describes a fence in sections, and a clerk names the neighbor beside each. Wherever a section is too tall or too close to the boundary, that neighbor has 14 days to consent or object. If the homeowner revises the plan, the portal works out whose consent survives and who has to be asked again. A clerk completes the file once every consent is in, or refers a stuck one to the village board if the homeowner asks for a hearing. Either way there's a record to print.

NOTES.md has the rules in full.

## Trying it
You need Stet, and Node 22.15 or later. Run this in the project's folder, wait for `ready 8080`, and open http://127.0.0.1:8080.

    ADMIN_EMAIL=clerk@example.com ADMIN_PASSWORD=a-trial-password stet run

No mail is sent. Each one is printed in that terminal, on lines that have `mail:` after the time. The data is saved in the folder data/, so stop the server and delete that to start again.

These steps take one fence from start to finish. You play three people, so between them sign out, from the menu at the top right.

1. Sign in as clerk@example.com, with the password `a-trial-password`. Open **Limits**, give each yard a greatest height of 6 ft and a least distance of 2 ft, and press **Save the limits**.
2. Press **Create an account**, and join as Bo, with bo@example.com and the same password. The code that the form asks for is in the terminal, below "Your code to join". Then join as Ann in the same way, with ann@example.com.
3. As Ann, press **Apply for an exception**. Enter the address 12 Mill Lane, and a section named Patio on the left side, 8 ft tall and 2 ft from the boundary. Press **File the application**.
4. As the clerk, open **Docket** and then 12 Mill Lane. Press **Name the neighbor**, search for Bo and choose him, and press **Name them**. The terminal shows his mail, "A fence next to you needs your answer".
5. Open the link in that mail, and sign in as Bo. Choose **I consent**, and press **Send your answer**.
6. As Ann, open 12 Mill Lane and press **Try a revision**. At a height of 9 ft, it says that Bo would need asking again. At 7 ft, it says that his consent would survive. Leave it at 7 ft, and press **File as version 2**.
7. As the clerk, open the file again, press **Mark the file complete**, and confirm that. The terminal shows Ann's mail, "Your fence file is complete".
8. Press **Open the record**. It has the 7 ft Patio, and Bo's consent to version 1.

Anyone can join as a resident. An admin invites clerks on the People screen, and a village needs at least two, since a clerk can't handle their own file, or close one on which they set an objection aside.

## What's proved
These hold for every change that the server can save, by any route:
- A consent survives a revision just if its section gets no taller and no closer. A section that's renamed or moved counts as a new one, and keeps no neighbor or answer.
- A new answer comes from the section's own neighbor, and is recorded against the current version.
- Only the applicant revises a plan, withdraws it or asks for a hearing. Only a clerk who isn't the applicant names its neighbors, or completes or refers it.
- A file is completed only if each section that breaks a limit has the consent of an account that isn't disabled, or is recorded as having no neighbor.
- A file is referred only if a hearing is requested and the due time of every missing answer has come. Anyone whom a naming, a revision or a change of limits asks is due 14 days later.
- Replacing a neighbor takes a reason. A clerk who sets an objection aside in that way never completes or refers that file.
- Each change to a file or to the limits is recorded, with who made it and when. No such entry is rewritten, no file is deleted, and a closed file never changes.

These are proved of single requests, and of the figures that people go by:
- An answer to an outdated version is refused. A neighbor's valid answer to the current one is accepted, unless they've used up the day's changes.
- Only its applicant and the clerks get a whole file, its history or its record. A neighbor who opens a file gets just the sections beside them that break a limit.
- Only a clerk who isn't the applicant gets email addresses or warnings with a file.
- A file's stage and its tally of consents are right. A revision's preview names exactly those who would owe an answer, if nothing else changes before it's filed.

The proofs trust Stet's libraries, such as the store and sign-in, and say nothing of a call that panics. The rules about changes are also checked at each save. They don't cover what an earlier release saved, which gets only a few checks at a start.

## What's only tested
- All of the mail and the reminders are only tested, and so are races, crashes, accounts, invitations and old data.
- So is all that the page shows, and that the page and the queries hand the right data to the functions that are proved.
- So is that applying, revising, withdrawing, asking for a hearing, naming and setting the limits succeed when they should, that a revision or a reason is saved as it was sent, and that nothing but asking moves a due time. src/model.tests compares generated runs of the server with a plain model.
- So is that lists and histories are whole and in order, that a record has the right clerk, due times and earlier objections, and that a clerk is warned of the right objections to sections that left the plan.
- So is that nothing private leaks through a refusal or another route.

## What it doesn't guard against
The portal can't tell whether a clerk named the right neighbor or set fair limits, whether a neighbor read their mail, or whether the server's clock is right.

It trusts its clerks in these ways:
- One clerk can replace a neighbor who hasn't objected, for any reason that they give, and then complete the file.
- A clerk who names themselves as a neighbor can complete or refer that file, even as its objector.
- One clerk can loosen the limits past an objection, complete the file and put them back, and the objector isn't told.
- A clerk can withdraw their own application, loosen the limits and apply again, and the record won't say who set them.
- A clerk can disable an objector for a moment, even on their own file, and any mail to them in that time is lost.
- A clerk who replaced an objector under an early release, before that took a reason, can still complete that file.
- Any admin can demote or disable the others.

An applicant can get round an objection in these ways:
- Renaming a section, or withdrawing and applying again, ends the objection. The clerk is warned, but a warning stops nobody.
- The warning of a withdrawn file goes by the account, so it misses another account's, and shows even for another address.
- Applying again without withdrawing, or after a referral, brings no warning, and the objector isn't told.

A neighbor may be told too little, or too much:
- Only the reminder tells someone who is just invited how to get in. The other mail that has a link says to sign in.
- If the mail relay is down for days, the mail that asks a neighbor can be lost while their 14 days run.
- Those days also run while the server is down, so a file can be referred moments after a late reminder.
- An applicant who keeps revising can send a neighbor about 200 mails a day.

These limits remain too:
- A call that's held up for long can undo a later one, if what it changes was changed and then changed back.
- A clerk can't dismiss a junk application, or one whose applicant has gone.
- The first admin is called "Admin" for good, even in a record, so invite the real clerks by name.

## The code
share/ has the rules about fences, src/ is the server, and site/ is the page. Start with share/revision.stet, src/asking.stet, src/state_rules.stet and src/access.stet. The rules about changes are in src/state_rules.stet and src/file_rules.stet, and the other claims are in src/promises.stet or beside their code. src/lane.tests has the scenes that most tests begin with.

`stet prove --thorough` checks the proofs, and `stet test --thorough --scripts` runs the tests, a few of which need Chromium. Add `--watch` to `stet run` to see each edit as you make it, at http://127.0.0.1:8081.

## Stet's parts
The page uses the look, data_table, dialog, toasts, tabs, menus, combobox, drafts, avatar and icons. It leaves out sortable, since the order of sections means nothing; diff_view, since a revision changes measurements, which are drawn; zoomable, since the drawings fit whole; and tooltips, since hints are written out. The changes of limits and "So far" are timelines like a file's history, and not a data_table, since each entry has its own kind of figures. Nor is the record one, since it's a document to print, with nothing to sort or search.

## Putting it online
Stet's pages are experimental, and `stet doc KNOWN.pages` lists their known bugs.

For a hosting service, run `stet release --verify --target x86_64-linux-gnu` and then `stet deploy docker`, which adds a Dockerfile and out/backup. Ship everything in out/, and give it these settings. `stet doc DEPLOY BACKUPS` has the rest.
- HOST=0.0.0.0 serves other machines, and PORT is 8080 by default. HOSTS lists the names that people call it by, separated by commas, such as notes.example.com or a router's nas.lan or nas.fritz.box. The server refuses any other, apart from an address or a local name such as localhost.
- STET_BEHIND_PROXY=https says that a proxy in front of it handles TLS. With no proxy, as on a local network, set it to `none`. Passwords and cookies then travel unencrypted.
- DATA is the folder that it saves in, which has to be on a disk that lasts. After the first start, set DATA_THERE=1, so that it won't start empty if that disk is missing. Back it up with `out/backup --from FOLDER --to NEW_FOLDER`, and never with cp.
- ADMIN_EMAIL and ADMIN_PASSWORD add an admin. Use an address that's yours, since its mail can reset the password. If no admin can sign in, a new address adds another.
- SMTP is the mail relay's HOST:PORT, and SMTP_LOGIN is user:password@HOST if it needs a login. MAIL_FROM is the sender's address, and SITE_URL is where a mail's links lead.
