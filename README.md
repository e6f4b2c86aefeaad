# Kōrero Pono

Kōrero Pono is a web app for a New Zealand council that consults Māori communities. It helps the council publish a report that accounts for every point raised, and that quotes people only in a context that they've approved.

Contributors raise points, and see privately where each one went. Staff sort the points into themes and respond to them, or set them aside with a reason. Staff can also ask to quote a point, and its author then reads the paragraph, approves or declines it, and chooses how to be named. The report can be published once the consultation has closed and nothing is outstanding.

When someone speaks at a hui or writes on paper, staff can type their point for them. That point is called a record. Staff link it to the speaker's account, where the speaker can confirm it, correct it, withdraw it or say that it wasn't them. It can't be quoted until it's confirmed.

NOTES.md has the rules in full.

## Running a consultation

You need Stet, and Node 22.15 or later. Start the server from this folder:

    ADMIN_EMAIL=admin@example.com ADMIN_PASSWORD=a-long-password stet run

The server saves in the folder data/, and prints its mail in the terminal. Once it prints `ready 8080`, open http://127.0.0.1:8080 twice: in an ordinary window for staff, and in a private window for a contributor called Hine.

1. **Staff open a consultation.** Press “Sign in or join”, and sign in with the address and the password above. Press “New consultation”. Enter the title `River plan`, the question `How should we care for the awa?` and any day after today, and press “Open the consultation”.
2. **Hine joins.** In the private window, press “Have your say”, “Sign in to have your say” and “Create an account”. Enter `hine@example.com`, the name `Hine` and the password `another-long-password`, and press “Join”. Find “Your code to join” in the terminal, enter the code on the line below it, and press “Join” again.
3. **Hine raises a point.** Type `The weir is unsafe.` under “Your point”, and press “Send this point”.
4. **Staff sort it.** The point is now in staff's window. Tick it, and press “Move to a theme” and “A new theme…”. Enter the title `Water`, and press “Add it and move them”.
5. **Staff respond.** Press “Themes” and then “Water”. Type `We will fix the weir.` under “The council's response”, and press “Save”.
6. **Staff ask to quote Hine.** Press “Quote this”, type `One said` under “Before the quotation”, and press “Ask for approval”.
7. **Hine approves.** In the private window, press “My points” and “Read the quotation”. Press “Use my name”, and then “Approve”.
8. **Staff close the consultation.** Press “Details”, “Close early” and “Close it now”. “What's left” now says that everything is done.
9. **Staff publish.** Press “Report”, “Publish” and “Publish it”, and then “Open the public page”.

Anyone can now read the report without signing in. Its one theme says:

> **Water**
>
> One said “The weir is unsafe.” (Hine)
>
> The council's response to point 1
>
> Raised by fewer than 5 contributors.
>
> We will fix the weir.

Press Ctrl-C to stop the server. In real use, the admin invites the other staff on the People screen, and they enter records on a consultation's Record screen.

## What's proved, and what's only tested

A person here means an account. These things are proved of the server, for every input:

- **Publishing.** A report is only published after its consultation has closed, with every quotation approved, and with every point answered, set aside with a reason or withdrawn. Staff can always publish a finished report by sending back its preview's current version. The public can read it exactly when it's published, and nothing that's saved about that consultation changes afterwards.
- **Points.** No point is lost, and only its author withdraws it. A point that someone raises is saved in their own name and words, before the deadline, and is never reworded. A point or a record is only saved if it's sent with the current title and question, which then can't change.
- **Records.** Only staff make or link a record, and its words are saved as they sent them. It's never linked to its recorder, to whoever is linking it or to someone who has disowned it. Only the linked person can confirm, correct, disown or withdraw it, and they can confirm or disown any that's waiting in a draft. New words confirm it and send it back to be sorted. It isn't quoted until it's confirmed.
- **Quotations.** A quotation is just the chosen words of its point, in order, with one “[…]” for each gap. Only the point's author can approve or decline it, and they can do so exactly when the report is a draft and they send back the saved paragraph and consent. Changing its words, paragraph, heading or summary cancels that consent.
- **The report.** Its register has one true line for each point. Each point that has a theme is in exactly one section, with that theme's text. The report has the approved quotations, with their chosen names, and no others. A section's counts are true of its points, and no count of contributors below five is published.
- **A contributor's own points.** Their list for a consultation has all of their points and no others, and tells them what the report says. It gives away nothing of another person's words or quotation, of who spoke in another's record or where or when, or of a theme that has none of their points.
- **Staff's work.** Only staff change a consultation or a theme, sort a point or write a quotation. An account is never renamed. The step that cancels someone's approvals cancels all of those in drafts, and no others.

The proofs trust Stet's store, its sign-in and its Unicode tables. They don't cover a call that panics or runs out of memory or time, or a report that an earlier release published.

These rules aren't proved, but are checked on every change, which is refused if it breaks one:

- Staff don't paste ten words in a row from someone's point into their own text.
- No change by staff leaves a disabled account with an approval in a draft.
- A point has its words until it's withdrawn, and a quotation fits those words. The proofs about the report rely on this.
- A record is only linked to a usable account, and only unlinked if it's disowned or that account is gone.
- An account raises at most 500 points in a consultation, and only staff set someone else's name.

Everything else is only tested. That includes:

- Every screen is only tested. So nothing proves that a page draws what it was sent, sends back what it drew, notices a change while it's open, or ignores a second press.
- The mail, the accounts and the invitations are only tested, and so are New Zealand's days, a record's details and the titles of themes.
- Tests alone show that a good point, record or correction is accepted, that a correction saves what was typed, and that a contributor's list shows each point with its own words. Splitting a point into words is only tested too.
- Tests alone cover the report's dates, its totals and the order of its sections, and that the preview's version changes whenever the report does.
- Privacy is only tested for the “My points” screen and all other calls, and for who raised a point or where it went. Those tests compare what outsiders are sent when one secret differs, but not timing or mail.

`stet prove --thorough` runs the proofs, and `stet test --thorough --scripts` runs the tests, which need Chromium and Python 3. The access test notes that it never moved a point to “withdrawn”. That's expected, since staff may not.

## Limits

**The app can't tell who is behind an account.**

- Anyone can join, and someone with two accounts counts as two contributors.
- One staff member can publish words in anyone's name. They can link a record to a second account of their own, and confirm and approve it there. They can also raise a copy of someone's point, and approve its quotation under any name.
- Nobody checks whom a contributor speaks for, and any text that they choose as their name is published.
- If a record is linked to the wrong person, that person can read, confirm or correct it, approve its quotation, or erase it after a warning.
- The app can't tell who opens an invitation at a shared address, or tell apart two people who are invited there under one name.

**Consent doesn't cover everything.**

- Nobody approves the response or the neighbouring paragraphs, so staff can use those to name someone who chose not to be named.
- A contributor's own “[…]” looks just like the council's mark for an omission.
- Staff can disable any contributor, who then can't withdraw their points.
- A new heading or summary turns a declined quotation back into a request, and takes the person's note off staff's screen, even if it says never to quote them.
- Data from earlier releases may hold an approval whose author never saw the summary, or whose author was disabled and then enabled. It still stands. Nor is an account repaired if a second invitation once took it over.

**The check for pasted words misses some things, and blocks others.**

- It can't spot fewer than ten words, a paraphrase, a name, or a paste that's disguised on purpose.
- It doesn't protect words that have been withdrawn or corrected away, or ones that staff used before recording them. Staff can publish those without asking.
- Nobody can overrule it. If a point is the first to use a long name, a law or a link, the council can't use it while that point stands, which is for good once it's published.

**Some things can be worked out, or linger.**

- A reader can work out some small counts of contributors. For example, a section of one point has at most one.
- Staff aren't shown who disowned a record, but they find out if they try to link it to that person again.
- The store's log and its backups may still hold withdrawn or corrected words.
- A point, a person's name, or a consultation's title or question can be just a rare character that draws nothing, such as Braille's blank.
- Second presses are only tested with a mouse, in Chromium, at the usual size of text. A question that opens under the pointer can still be accepted unread.

**A very large consultation can fail.**

- Staff's screens fetch all of a consultation's points at once, which is 10 MB for 2,000 of the longest in ordinary letters. Staff's list and “What's left” have failed for lack of memory at 15,000 points of 3,000 emoji, though the list loaded at 10,000. No other screen can sort a point, so thirty accounts could stop a report for good. Records, which have no limit on their number, and quotations add to that list too.
- Staff can set 2,000 points aside at once with a 1,000-character reason, but moving them all again is refused as too large. Moving 1,200 at a time works.
- The check for pasted words reads every consultation, and other changes wait for it. It has taken 0.22 s with 2,000 of the longest points, and 2.3 s with 20,000. At about 90,000 it would pass a request's 10 s of CPU time, which `cpu` in src/routes.stet's `http.Config` can raise.

## Reading the code

The server is in src/, the page is in site/, and share/ has what both use. Start with src/saved_rows.stet, which has the data, then src/rules.stet, which every change has to pass, and src/access.stet, which says who may see what. src/report_claims.stet says what makes a report faithful. AGENTS.md says how to make a change.

The page uses Stet's look, data tables, sortable list, prose diff, combobox, dialogs, menus, toasts and icons. It leaves out these parts:

- It has no tabs, since each of a consultation's sections has an address, and no panes, since a theme's two columns have to stack on a phone.
- It has no shortcuts, and no combobox for themes, since a consultation has few enough for a menu.
- It has no tooltips, since hints are printed under their fields, where they show on a phone too.
- It has no uploads, since a quotation can't be matched word for word against a file.

## Putting it online

Stet's support for web pages is experimental. For a hosting service, run `stet release --verify --target x86_64-linux-gnu` and then `stet deploy docker`, which adds a Dockerfile and out/backup. Ship everything in out/, and give it these settings:

- HOST=0.0.0.0 serves other machines, and PORT is 8080 by default. HOSTS lists the names that people call it by, separated by commas. The server refuses any other, apart from an address or a local name such as localhost.
- STET_BEHIND_PROXY=https says that a proxy in front of it handles TLS. With no proxy, as on a local network, set it to `none`. Passwords and cookies then travel unencrypted.
- DATA is the folder that it saves in, which has to be on a disk that lasts. After the first start, set DATA_THERE=1, so that it won't start empty if that disk is missing. Back it up with `out/backup --from FOLDER --to NEW_FOLDER`, and never with cp.
- ADMIN_EMAIL and ADMIN_PASSWORD add an admin. Use an address that's yours, since its mail can reset the password. If no admin can sign in, a new address adds another.
- SMTP is the mail relay's HOST:PORT, and SMTP_LOGIN is user:password@HOST if it needs a login. MAIL_FROM is the sender's address, and SITE_URL is where a mail's links lead.
