# Kōrero Pono

A web app for a New Zealand council that consults Māori communities. Its report accounts for every point raised, and quotes people only in the context that they've approved.

Contributors raise points, and see privately where each one went. Staff sort the points into themes, respond or set them aside, and pick passages to quote. The person quoted reads the paragraph under its heading and summary, approves or declines, and chooses how to be named. Staff publish when nothing is left. Each section of the report says how many people raised it, or “fewer than 5”. NOTES.md has the rules, and the open questions.

Staff can also record what was said at a hui or on paper, and link it to its speaker's account. The speaker confirms it, corrects it, withdraws it or says that it wasn't them. It can't be quoted until it's confirmed, and the report says which records were.

**The app can't check that an account is really the speaker's.** Whoever holds the linked account can read the record, confirm, correct or withdraw it, and approve its quotation. Before they withdraw an unconfirmed one, they're warned that it's erased for everyone and offered “This wasn't me”, but the app can't tell who really spoke. Staff can't link one to their own account or the recorder's, but nothing stops them from linking the wrong person, or a second account that they control. Nor can it tell who opens an invitation at a shared address, or tell apart two people who are invited there under one name.

## Starting it

    ADMIN_EMAIL=you@example.com ADMIN_PASSWORD=a-long-password stet run --watch

Open http://127.0.0.1:8081, sign in, and open a consultation. To be a contributor, join from a private window. `stet run` prints the mail, including your code to join. The admin makes people staff on the People screen. This and `stet test` need Node 22.15 or later. Some tests need Chromium too, and `--scripts` needs Python 3.

## What's proved, and what's only tested

A “person” below is an account. Anyone can join, so someone who has two accounts counts as two people.

Proved of every change that the server can save (src/rules.stet):
- A report is only published after its consultation has closed, with every quotation approved, and with every point in a theme that has a response, set aside with a reason, or withdrawn. A response or a reason only counts if it has a character that isn't a space, a control or one of Unicode's invisible ones.
- Nothing that's saved about a published consultation changes.
- Only the person who raised a point, or confirmed its record, can approve or decline its quotation.
- Changing a quotation's words, its paragraph, or the heading or summary above it cancels that answer. This doesn't cover the response or the neighbouring paragraphs, which they don't approve.
- No point is lost, and only its author can withdraw it.
- A point that someone raises themselves is in their own name, arrives before the consultation closes, and is never reworded. That deadline doesn't apply to records.
- Only staff make a record or link it. It starts unconfirmed, and always says who made it. It's only linked while it has no account, and never to whoever is linking it, its recorder, or someone who has disowned it.
- Only the linked account can confirm, correct, disown or withdraw a record. Once it's confirmed, it can only be withdrawn.
- Changing a record's words confirms it, and sends it back to be sorted again.
- A record has no quotation until it's confirmed.
- A consultation's title and question aren't changed once it has a point or a record.
- Only staff change a consultation or a theme, sort a point, or write a quotation.
- A point's theme exists, and its quotation is under that theme.
- An account's name is never replaced by another.

Proved of what the server is asked and what it answers:

| What's proved | Where the proof stops, and tests take over |
|-|-|
| **A point's words are saved as they were sent,** and only if they came with the consultation's title and question as they're now worded (src/points.stet). | That the page sends back the question that it drew, and that a good point is taken. |
| **A record's words are saved as staff sent them,** for the account that they chose, and only if they came with the title and question as they're now worded (src/recording.stet). | Its other details, the limits on its day, and that a good record is taken. |
| **A speaker can answer their record.** They can confirm or disown it exactly when it's linked to them, it's neither confirmed nor withdrawn, and the report is still a draft. It then stays where staff sorted it. They can't correct it at any other time, and a correction confirms it (src/confirming.stet). | That a good correction is taken, and saves what they typed. That a disowned record loses its speaker's name. |
| **A quotation is word for word.** Its text is just the chosen words, in order, with one “[…]” for each gap, at its ends too (share/excerpt.stet). | Splitting a point into words, which is tested for every Unicode character. |
| **An answer is to the paragraph that was shown.** The approval screen is sent the saved paragraph, heading and summary. The point's author can approve or decline exactly when the report is still a draft, and the wording and the last answer that their page sends back are still the saved ones. The answer that was sent is then saved (src/approvals.stet). | That the page draws what it was sent, sends back what it drew, and notices a change while it's being read. The name that the form offers. Nothing proves that a press was meant. Any new way to answer would need a claim of its own. |
| **Cancelling someone's approvals misses none.** Each that they've given in a draft goes back to waiting, and no other quotation changes (src/quoting.stet). | That disabling an account does this, which is checked on every change that staff make, and the number that staff are told. |
| **The report accounts for every point.** Its register has one true line for each, which says whether it's a standing record, and whether that was confirmed. A point that has a theme is in exactly one section, with that theme's heading, summary and response. No point in a published report is unanswered (src/report_claims.stet). | The order of the sections, the dates, and the totals, which the page counts from the register. |
| **A section's counts are true of the points under it.** Each person who raised or confirmed any of them counts once, and nobody counts for an unconfirmed record. That count is sent exactly when it's five or more. Its number of unconfirmed records is exact (src/report_claims.stet). | The line that the page makes of those numbers, and the counts in staff's list of themes. |
| **A published report never gives a count of contributors that's below five,** in its totals or in a section (src/report.stet). | That the report's total is right, has only the speakers who've confirmed, and is sent from five up. That no other reply gives a small count away. A reader can still work some out, since the report shows how many points were raised, withdrawn and put in each section. A section of one point has at most one contributor, and one with as many contributors as points has one from each. People who withdrew are in the total. |
| **The report has the approved quotations, and no others.** Each is in its point's section, with that point's words, and the heading, summary, paragraph and name that were approved. None is of an unconfirmed record. | Drawing the report. The proof doesn't cover what staff type themselves. That's checked for pasted words (see below), but not for names or short phrases. |
| **A contributor is told what the report says.** Their list for a consultation has all of their own points and no others, and each has the register's outcome and its section's response (src/points.stet). | That each is shown with its own words, and that “My points” lists every consultation that they've answered. |
| **A finished report can be published,** once its consultation has closed, by staff who send back its preview's current version. The public can read it exactly when it's published (src/publishing.stet, src/report.stet). | That staff have previewed what's published: that the preview shows this report, that its version (a hash) changes whenever the report does, and that the page notices a change while it's being read. |
| **Looking up your own points in a consultation gives nothing away about anyone else's,** even in a refusal. That covers their words, whom they speak for, their quotation and their answer to it, and a record's speaker, occasion and day. It also covers any theme that has none of your points (src/privacy.stet). | The “My points” screen, and all other calls. That nothing gives away who raised a point, or where it went. |

These proofs are about calls that don't panic, or run out of memory or time. A call also has to pass the checks below. The proofs trust Stet's store, its sign-in and its Unicode tables. “No point in a published report is unanswered” only covers the reports that this build publishes. An approval that was saved before the approval screen showed the summary still stands, so its author may not have read that summary.

Checked on every change, and not proved:
- Staff don't paste ten words in a row from any consultation's standing points into a title, a question, a theme, a paragraph or a reason, unless those words already stand in something that staff have saved. The mutations and the rule search separately, and both are tested against a plain model. Nobody can overrule this check. Withdrawn words aren't kept, nor those that a speaker has corrected, so it can't spot them. Nor can it stop staff from using a speaker's words before they record them, and a long name that a point used first has to be shortened. NOTES.md says what else it misses.
- No change by staff, who alone can disable an account, leaves a disabled account with an approval in a draft.
- A saved quotation fits its point's words.
- A record is only linked to an account that exists and isn't disabled, and only unlinked if it's disowned or that account is gone.
- A point has its author's words until it's withdrawn, and none afterwards. The proofs about the report rely on this check.
- One account raises at most 500 points in a consultation, not counting records.
- Only staff set someone else's name.

Only tested:
- Everything on the page, the mail, the accounts, and which instant ends a New Zealand day.
- That no two themes share a title.
- That withdrawing an invitation unlinks all of its records in drafts, and the number that staff are told.
- That an invited address is refused under another name, with nothing changed or mailed.
- That a second press in the same place does nothing unasked, on the approval and People screens. That's tested in Chromium, from 320 to 1,920 pixels wide, at the usual size of text.
- That no call tells an outsider what a point says, who raised it or whom it speaks for, where or when a record's words were said, or what a draft has done with it. src/access.tests compares what outsiders are sent when only one of those differs. It doesn't compare timing or mail. The compiler also limits which functions can open a point's words.
- That no request panics or breaks a checked rule, by a search of generated requests.

The access test notes that it never moved a point to or from “withdrawn”. That's never allowed, as is proved above, and src/sorting.tests tries both refusals.

## Reading the code

Start with src/saved_rows.stet, which has the saved rows, then src/rules.stet, and src/access.stet, which says who may see what. share/excerpt.stet makes a quotation, and src/report_claims.stet says what makes a report faithful. Most other files in src/ export what the screens in site/src/ call.

The page uses Stet's look, data tables, sortable list, prose diff, combobox, dialogs, menus, toasts and icons. It leaves out these parts:
- Tabs, since each of a consultation's sections has an address, so they're links.
- Panes, since a theme's two columns have to stack on a phone.
- Shortcuts, and the combobox for themes, since a consultation has few enough for a menu.
- Tooltips, since hints are printed under their fields, where they show on a phone too.
- Uploads, since a quotation can't be matched word for word against a file.
- `calls.deciding_on`, for approving, publishing and raising a point, since it lets some changes through. site/src/changes.stet stops those too.

Staff's screens fetch all of a consultation's points at once. test/large.py takes 2,000 of the longest points through the server, where that list is 10 MB before compression. At 20,000 of them it can outgrow a request's memory, and the screen then fails. Each quotation is sent with its theme's summary, and 500 of the longest, all waiting to be approved again, make that list 32 MB. Records have no limit on their number. With 2,000 of the longest, that list is 11 MB, and “What's left” is 23 MB while they're all unsorted and unconfirmed.

The check for pasted words reads every consultation, so a save that has ten new words in a row gets slower as the data grows, and other changes wait for it. On the machine where it was measured, it took 0.22 s with 2,000 of the longest points, and 2.3 s with 20,000. Each megabyte of the council's own text added 0.06 s. A request gets 10 s of CPU time, so such saves would fail at about 90,000 of the longest points, or 270 million characters. `cpu` in src/routes.stet's `http.Config` can raise that limit.

## Putting it online
Stet's pages are experimental, and `stet doc KNOWN.pages` lists their known bugs.

For a hosting service, run `stet release --verify --target x86_64-linux-gnu` and then `stet deploy docker`, which adds a Dockerfile and out/backup. Ship everything in out/, and give it these settings. `stet doc DEPLOY BACKUPS` has the rest.
- HOST=0.0.0.0 serves other machines, and PORT is 8080 by default. HOSTS lists the names that people call it by, separated by commas, such as notes.example.com or a router's nas.lan or nas.fritz.box. The server refuses any other, apart from an address or a local name such as localhost.
- STET_BEHIND_PROXY=https says that a proxy in front of it handles TLS. With no proxy, as on a local network, set it to `none`. Passwords and cookies then travel unencrypted.
- DATA is the folder that it saves in, which has to be on a disk that lasts. After the first start, set DATA_THERE=1, so that it won't start empty if that disk is missing. Back it up with `out/backup --from FOLDER --to NEW_FOLDER`, and never with cp.
- ADMIN_EMAIL and ADMIN_PASSWORD add an admin. Use an address that's yours, since its mail can reset the password. If no admin can sign in, a new address adds another.
- SMTP is the mail relay's HOST:PORT, and SMTP_LOGIN is user:password@HOST if it needs a login. MAIL_FROM is the sender's address, and SITE_URL is where a mail's links lead.
