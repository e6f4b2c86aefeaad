# Kōrero Pono

A web app for a New Zealand council that consults Māori communities. Its report accounts for every point raised, and quotes people only in the context that they've approved.

Contributors raise points, and see privately where each one went. Staff sort the points into themes, respond or set them aside, and pick passages to quote. The person quoted reads the paragraph, approves or declines, and chooses how to be named. Staff publish when nothing is left. NOTES.md has the rules, and the open questions.

## Starting it

    ADMIN_EMAIL=you@example.com ADMIN_PASSWORD=a-long-password stet run --watch

Open http://127.0.0.1:8081, sign in, and open a consultation. To be a contributor, join from a private window. `stet run` prints the mail, including your code to join. The admin makes people staff on the People screen. This and `stet test` need Node 22.15 or later. A few tests need Chromium too, and `--scripts` needs Python 3.

## What's proved, and what's only tested

Proved of every change that the server can save (src/rules.stet):
- A report is only published after its consultation has closed, with every quotation approved, and with every point in a theme that has a response, set aside with a reason, or withdrawn. Telling a blank response or reason from a written one is only tested.
- Nothing that's saved about a published consultation changes.
- Only the person who raised a point can approve or decline its quotation.
- Changing a quotation's words, its paragraph or its heading cancels that answer.
- No point is lost, reworded, raised late or put in someone else's name, and only its author can withdraw it.
- A question isn't changed once it has been answered.
- Only staff change a consultation or a theme, sort a point, or write a quotation.

Proved of single functions:
- A quotation takes just the chosen words, in order, and marks every omission, at its ends too. That's proved of the words' positions. Splitting a point into words, and joining them again, is only tested.
- The function that gives the report its quotations only gives approved ones, with the approved name and the text around them.
- The report's register has a line for every point. What each line says is only tested.
- The check before publishing passes exactly when nothing is outstanding.

The proofs trust Stet's store, and its sign-in.

Only tested:
- Everything on the page, and the mail.
- That an answer, or a decision to publish, is refused if the wording has changed since it was read.
- That nobody but staff learns another's point, or their answer while the report is a draft. The compiler limits which functions can open a point's words, and tests compare what outsiders are sent when only a secret differs.
- That staff can't paste a point into their own text, which is also checked on every change.

## Reading the code

Start with src/records.stet, which has the saved rows, then src/rules.stet, and src/access.stet, which says who may see what. share/excerpt.stet makes a quotation. Most other files in src/ export what the screens in site/src/ call.

The page uses Stet's look, data tables, sortable list, prose diff, dialogs, menus, toasts and icons. It leaves out these parts:
- Tabs, since each of a consultation's sections has an address, so they're links.
- Panes, since a theme's two columns have to stack on a phone.
- The combobox and shortcuts, since a consultation has few enough themes for a menu.
- Tooltips, since hints are printed under their fields, where they show on a phone too.
- Uploads, since a quotation can't be matched word for word against a file.

Staff's screens fetch all of a consultation's points at once. test/large.py takes 2,000 of the longest points through the server, where that list is 10 MB before compression.

## Putting it online
Stet's pages are experimental, and `stet doc KNOWN.pages` lists their known bugs.

For a hosting service, run `stet release --verify --target x86_64-linux-gnu` and then `stet deploy docker`, which adds a Dockerfile and out/backup. Ship everything in out/, and give it these settings. `stet doc DEPLOY BACKUPS` has the rest.
- HOST=0.0.0.0 serves other machines, and PORT is 8080 by default. HOSTS lists the names that people call it by, separated by commas, such as notes.example.com or a router's nas.lan or nas.fritz.box. The server refuses any other, apart from an address or a local name such as localhost.
- STET_BEHIND_PROXY=https says that a proxy in front of it handles TLS. With no proxy, as on a local network, set it to `none`. Passwords and cookies then travel unencrypted.
- DATA is the folder that it saves in, which has to be on a disk that lasts. After the first start, set DATA_THERE=1, so that it won't start empty if that disk is missing. Back it up with `out/backup --from FOLDER --to NEW_FOLDER`, and never with cp.
- ADMIN_EMAIL and ADMIN_PASSWORD add an admin. Use an address that's yours, since its mail can reset the password. If no admin can sign in, a new address adds another.
- SMTP is the mail relay's HOST:PORT, and SMTP_LOGIN is user:password@HOST if it needs a login. MAIL_FROM is the sender's address, and SITE_URL is where a mail's links lead.
