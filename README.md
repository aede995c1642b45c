# Consent Along the Fence

A village clerk's portal for fence exceptions. A homeowner describes a fence in sections, the clerk names the neighbor beside each, and those neighbors consent or object wherever it breaks a limit. The applicant can try a revision to see who would need asking again, and a neighbor can read their section's story so far. Each neighbor has 14 days to answer, and at the applicant's request a clerk refers a stuck file to the village board, with a record to print. NOTES.md has the rules.

    ADMIN_EMAIL=you@example.com ADMIN_PASSWORD=… stet run --watch    # http://127.0.0.1:8081

That needs Node 22.15 or later, and prints mail in place of sending it. Sign in, enter the limits, and invite clerks on the People screen. Anyone can join as a resident. A file on which an objection is set aside takes a second clerk. Admins can demote or disable each other.

A clerk is warned if a section left the plan with an objection, or if the applicant withdrew a file on which anyone objected. That second warning goes by the account alone. It misses the same fence if someone else applies for it, or the same person does from another account, and it shows even if the withdrawn file was for another address. An objection on another file that's still open, or was referred, brings no warning.

Someone who hasn't accepted their invitation is told how to get in only by the reminder. The mail that first asks them, and the one about a referral, say to sign in.

share/ has the rules about fences, src/ is the server, and site/ is the page. Start with share/revision.stet, src/dues.stet, src/file_rules.stet and src/access.stet.

## What's proved
A section that's renamed, even by one space, or moved to another side counts as a new one. So no rule here carries a neighbor, a consent or an objection over to it.

**Of every change that the server can save,** by any route (`State.rules`, with src/file_rules.stet):
- A consent survives a revision if its section gets no taller and no closer, and only then. An objection survives just if its section is unchanged. Neither moves to another section, and no section is listed twice.
- Otherwise an answer goes only if its neighbor replaces it, a clerk changes who is beside the section, or the applicant removes, renames or moves the section.
- A new answer comes from the section's own neighbor, and is recorded against the current version. A lapsed answer is never left for a different neighbor to see.
- Only the applicant changes a plan, withdraws it, or asks for a hearing or takes that back. Each change of plan makes the next version, and cancels the request.
- Only a clerk sets the limits, or someone else's name. Only a clerk who isn't the applicant changes who is beside a section, or completes or refers a file. Nobody is their own neighbor. A neighbor is their account, and their name can't change while they're on a file.
- A file is completed only if each section that breaks a limit has consent, or is recorded as having no neighbor. None of those consents is from an account that's disabled then. So silence never counts as consent.
- A file is referred only if a hearing is requested, a consent is missing, no section needs a neighbor, and the due time of every missing answer has come.
- A referral saves just which of those whose answers are missing haven't accepted their invitation, and nothing changes that afterward.
- Anyone whom a naming, a revision or a change of limits asks is then due in 14 days. A due time is never removed, and is only ever set to 14 days from that moment.
- A clerk can't replace a named neighbor without a history entry that has that neighbor's name, and a reason that isn't blank.
- If a neighbor's last answer for a section was an objection, even one that a revision has ended, a clerk can replace them only by setting it aside. The history then has the objector's name and a reason, and that clerk never completes or refers that file.
- Each change of limits adds one record, with the right name, time and old and new figures, and nothing else adds one. No record is altered or lost. Nobody sets the limits while an application of their own is open.
- No file is deleted or reassigned, and a closed one never changes. Nor do its history and its due times.
- Each change to a file adds one history entry, with the right name, time, version and event. No entry is rewritten.
- Each change that a resident makes to a file is counted, and none is saved once the day's allowance is used up. That the allowance is 200 is only tested.

**Of the requests** (src/promises.stet, and the claims in src/files.stet and src/requests.stet):
- An answer to an outdated version is refused, and so is one that would replace an answer that its neighbor wasn't looking at. A neighbor's valid answer to the current one is accepted unless they've used up the day's changes.
- A clerk can complete or refer someone else's file just if it's ready for that, it and the limits are as they saw them, and they haven't set aside an objection on it.
- When an account is enabled again, each answer that it then owes is due in 14 days.
- An application, an answer and the choice of a neighbor are saved as they were sent.
- The queries for a whole file and for its history answer its applicant and the clerks, and refuse anyone else. Only they get a record, which has the saved file, and only if that's complete or referred.
- A record has each replacement in its file's history that set no objection aside, with the section, neighbor, clerk, time and reason. It has what the referral saved about invitations.
- Only a clerk who isn't the applicant gets warnings, and only with an open file. They're warned of just those withdrawn files of its applicant's whose history has an objection, each with its address. The objections that left with their sections come from the file's own history. Picking those out is only tested.
- Only a clerk who isn't the applicant gets email addresses with a file, and those are just its applicant's and its neighbors'. Only such a clerk is told there who owes an answer and hasn't accepted their invitation. The People screen still shows every clerk all the addresses and invitations.
- A neighbor who opens a file gets exactly the sections beside them that break a limit. Each file in their list has just those too. Neither says whether a hearing is requested, or has anyone else's due time. That they do get their own, and the right limits, is only tested.
- A section's "So far" is given just to the neighbor who sees that section. It has exactly the lines that NOTES.md lists, each with the time, version and figures that the file's history gives. Its answers are the reader's own, as long as no plan has two sections with one name. Refusing such a plan is only tested.
- Each file in the docket or an applicant's list has the right stage, tally and earliest due time. An open file is judged by the current limits and by which of its neighbors are disabled now, and a closed one by its own limits alone.

**Of the figures that people go by** (share/):
- The preview names exactly those who owe an answer once that revision is filed, and those whose consents and objections remain. That assumes that no answer, neighbor, account or limit changes in between.
- Those who are said to owe an answer are just the ones who do, each listed once. The tally counts the consents that are needed and given. A file is ready just when nothing is missing, and each other stage has the cause that it names.
- The due times that the applicant and the clerks get are the saved ones of those who owe an answer, and each is overdue just from that time on.
- In all of those, a section that breaks a limit and is beside a disabled neighbor needs a neighbor. It has no consent or objection, and nobody owes its answer.

**Of the page:** it completes, refers or withdraws a file only after a dialog has been confirmed. Stet's claims about pages are experimental.

None of that says that a neighbor has seen that they were asked, that the server's clock is right, or that the clerk named the right neighbor and set fair limits. One clerk alone can replace a neighbor who hasn't objected, for any reason that they give, or loosen the limits past an objection, and then complete the file. A clerk who lives next door may complete or refer that file, even as its objector. A delayed call goes through if what it changes was changed and changed back. A warning stops nobody. REVIEWS.md has examples.

The proofs trust Stet's libraries, such as the store and sign-in, and say nothing of a call that panics.

## What's checked as it runs
The rules about changes are also checked at each save. They don't cover rows that another release saved. A start checks those for a few things (`is_sound`), and refuses a file that lists a section twice, has its applicant as a neighbor, or has a section that's taller or closer than when it was answered.

## What's only tested
- That applying, revising, withdrawing, asking for a hearing, naming and setting the limits succeed, that a revision saves the plan that was sent, and that the reason for replacing a neighbor is the one that was sent. src/model.tests compares generated runs of the server with a plain model.
- That the queries for a file, for one's own files and for the docket hand the saved data and the accounts to the functions that are proved.
- That nothing but asking moves a due time, and that a start gives one to each answer that has none. src/upgrade.tests makes such an answer without the last release, which was tried by hand.
- That reading "So far" sends no mail. It's a query, so it can't save anything. A list from the last release's data was tried by hand.
- That a record is made only from its file, history, due times and what its referral saved, and so never changes. That it gives the right clerk, due times and earlier objections, with the reason for each that was set aside.
- That an earlier release's record gains nothing, and that the warnings cover its files. src/earlier_files.tests makes such a record without that release, which was tried by hand.
- That a list, a file's history or the record of the limits leaves nothing out, and is in order, and that a history has only its own file's entries.
- That nothing leaks through a refusal or another route, such as an email address, another neighbor's answer, or that a file exists.
- The other rules about accounts and invitations, and about what a plan or an objection has to contain.
- The mail and the reminders, races and crashes.
- All that the page shows, including the warnings, and that it hands the right file and plan to the proved functions, sends a tick only for the version that it was made for, keeps an unfiled plan, and gives the role that its menu names. Five tests look at its layout, and need Chromium: the record's printing, and on a phone a revision's forecast, "So far", the answer form and a confirmation's warnings.

## Stet's parts
The page uses the look, data_table, dialog, toasts, tabs, menus, combobox, drafts, avatar and icons. It leaves out sortable, since the order of sections means nothing; diff_view, since a revision changes measurements, which are drawn; zoomable, since the drawings fit whole; and tooltips, since hints are written out. The changes of limits and "So far" are timelines like a file's history, and not a data_table, since each entry has its own kind of figures. Nor is the record one, since it's a document to print, with nothing to sort or search.

## Putting it online
Stet's pages are experimental, and `stet doc KNOWN.pages` lists their known bugs.

For a hosting service, run `stet release --verify --target x86_64-linux-gnu` and then `stet deploy docker`, which adds a Dockerfile and out/backup. Ship everything in out/, and give it these settings. `stet doc DEPLOY BACKUPS` has the rest.
- HOST=0.0.0.0 serves other machines, and PORT is 8080 by default. HOSTS lists the names that people call it by, separated by commas, such as notes.example.com or a router's nas.lan or nas.fritz.box. The server refuses any other, apart from an address or a local name such as localhost.
- STET_BEHIND_PROXY=https says that a proxy in front of it handles TLS. With no proxy, as on a local network, set it to `none`. Passwords and cookies then travel unencrypted.
- DATA is the folder that it saves in, which has to be on a disk that lasts. After the first start, set DATA_THERE=1, so that it won't start empty if that disk is missing. Back it up with `out/backup --from FOLDER --to NEW_FOLDER`, and never with cp.
- ADMIN_EMAIL and ADMIN_PASSWORD add an admin. Use an address that's yours, since its mail can reset the password. If no admin can sign in, a new address adds another.
- SMTP is the mail relay's HOST:PORT, and SMTP_LOGIN is user:password@HOST if it needs a login. MAIL_FROM is the sender's address, and SITE_URL is where a mail's links lead.
