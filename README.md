# Consent Along the Fence

A village clerk's portal for fence exceptions. A homeowner describes a fence in sections, the clerk names the neighbor beside each, and those neighbors consent or object wherever it breaks a limit. The applicant can try a revision to see who would need asking again. NOTES.md has the rules.

    ADMIN_EMAIL=you@example.com ADMIN_PASSWORD=… stet run --watch    # http://127.0.0.1:8081

That needs Node 22.15 or later, and prints mail in place of sending it. Sign in, enter the limits, and invite clerks on the People screen. Anyone can join as a resident. Admins can demote or disable each other.

share/ has the rules about fences, src/ is the server, and site/ is the page. Start with share/revision.stet, src/file_rules.stet and src/access.stet.

## What's proved
These hold for every change that the server can save:
- A consent survives a revision only if its section gets no taller and no closer.
- A new answer comes from the section's own neighbor, and is recorded against the current version.
- Only the applicant changes a plan or withdraws it, and a changed plan has a new version.
- Only a clerk sets the limits. Only a clerk who isn't the applicant names a neighbor or completes a file.
- A file is completed only if each section that breaks a limit has consent, or is recorded as having no neighbor.
- No file is deleted, a closed one never changes, and each change adds to a history that's never rewritten.

It's also proved that the function that picks a neighbor's sections gives only their own that break a limit, and that the one that reads a whole file gives it only to its applicant or a clerk.

## What's only tested
That allowed actions succeed, that no query leaks, what the history says, the revision preview, the mail, races and crashes, and all that the page shows.

## Stet's parts
The page uses the look, data_table, dialog, toasts, tabs, menus, combobox, avatar and icons. It leaves out sortable, since the order of sections means nothing; diff_view, since a revision changes measurements, which are drawn; zoomable, since the drawings fit whole; and tooltips, since hints are written out.

## Putting it online
Stet's pages are experimental, and `stet doc KNOWN.pages` lists their known bugs.

For a hosting service, run `stet release --verify --target x86_64-linux-gnu` and then `stet deploy docker`, which adds a Dockerfile and out/backup. Ship everything in out/, and give it these settings. `stet doc DEPLOY BACKUPS` has the rest.
- HOST=0.0.0.0 serves other machines, and PORT is 8080 by default. HOSTS lists the names that people call it by, separated by commas, such as notes.example.com or a router's nas.lan or nas.fritz.box. The server refuses any other, apart from an address or a local name such as localhost.
- STET_BEHIND_PROXY=https says that a proxy in front of it handles TLS. With no proxy, as on a local network, set it to `none`. Passwords and cookies then travel unencrypted.
- DATA is the folder that it saves in, which has to be on a disk that lasts. After the first start, set DATA_THERE=1, so that it won't start empty if that disk is missing. Back it up with `out/backup --from FOLDER --to NEW_FOLDER`, and never with cp.
- ADMIN_EMAIL and ADMIN_PASSWORD add an admin. Use an address that's yours, since its mail can reset the password. If no admin can sign in, a new address adds another.
- SMTP is the mail relay's HOST:PORT, and SMTP_LOGIN is user:password@HOST if it needs a login. MAIL_FROM is the sender's address, and SITE_URL is where a mail's links lead.
