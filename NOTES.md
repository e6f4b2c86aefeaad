# Notes

## Open questions for the owner

- **Is the te reo Māori right for this rohe?** The screens are in English with a few Māori words, which mana whenua should review, along with the app's name.

## Rules that must always hold

### Who may see and do what

1. **A visitor** can read the consultations' questions and the published reports, and nothing else.
2. **A contributor** is anyone with an account. They can raise points, withdraw their own, see where their own went, and approve or decline quotations of their own words. They can read a record that's linked to their account, and are told who recorded it. Otherwise they can't see anyone else's words or name, except in a published quotation.
3. **Only staff** can open a consultation, read every point and who raised it, record what a speaker said, sort points, write the report and publish it. They can invite contributors and disable them. **An admin** can also give out roles.
4. Inviting one person never gives them another's account or records. An address that's already invited is refused under any other name, and then nothing changes and nobody is mailed. Under the same name, it's sent a new link. An account is never renamed, even in its spelling, so to correct a name, staff delete the invitation and invite again.
5. Disabling an account cancels its approvals in drafts, and enabling it restores none. So no draft has an approval from a disabled account, and any in saved data is cancelled as the server starts. The account's points, confirmations, declines and published quotations stand.

### Points

6. Nobody can raise a point in someone else's name, or change its words afterwards. The one exception is a record, which is marked as staff's, and which its speaker can correct.
7. No point is ever lost. Only the person who raised it, or a record's linked speaker, can withdraw it. That can't be undone, and takes its words and its quotation off every screen. The report still lists its number.
8. A point can only be raised while its consultation is open. One account can raise at most 500 in it, counting those that it has withdrawn. A record can be made until publication, and is never part of anyone's 500.
9. The question can't be changed once it has a point or a record, and either is only saved under the wording that its author or its recorder was shown.

### Records

A record is a point that staff have typed for its speaker. It stands until it's withdrawn.

10. A record is never quoted until its speaker has confirmed it. Nobody but its linked speaker can confirm, correct, disown or withdraw it, and only until publication.
11. A correction also confirms a record. Changed words replace the recorded ones, and the point goes back to not sorted. Once it's confirmed, it's the speaker's like any point that they raised, and can't be corrected or disowned.
12. Staff can link a record that has no account to one that's active or invited. That's never their own, the recorder's, or one that has disowned it. Withdrawing an invitation unlinks its records in drafts, and only staff can then read its published ones. Staff can't otherwise change, unlink or remove a record.
13. A record's day is never after the day that it's made, or the consultation's last day, in New Zealand.
14. Only staff and the linked speaker see a record's words or details, apart from an approved quotation. Its occasion and day are never public.

### Quotations

15. A quotation has its source's own words, in their order, and every omission is marked.
16. Only the person who is quoted can approve or decline, and only the wording that they were shown. That's whoever raised the point, even if they speak for an iwi, hapū or marae. They aren't named unless they ask to be.
17. A quotation is only published under the heading and summary, and in the paragraph, that its author saw and approved. Changing any of those, or the quotation, cancels their approval or decline, and putting the old wording back doesn't restore it. Changing the response, the count of contributors or a neighbouring paragraph cancels nothing.
18. Staff can't get around consent by pasting ten or more words in a row from anyone's standing point or record, in any consultation, into their own text.
    - Their own text is any title, question, heading, summary, response or reason, and the text before or after a quotation. It never includes quoted words, or any part of a record.
    - Words are allowed for as long as they already stand in staff's own saved text, in any consultation.
    - The check ignores case, macrons and hidden characters, and reads punctuation as a space. It reads one form's fields as one text, so a paste can't be split between them.

### The report

19. A report can't be published while people can still raise points, while any quotation isn't approved, or until every point is answered, set aside with a reason, or withdrawn by its author. An unconfirmed record has to be answered or set aside too, but doesn't otherwise hold it up.
20. Nothing in a published consultation ever changes. So consent is final at publication, and contributors are told that before they approve.
21. A point that isn't quoted isn't printed, and the report accounts for it by its number. The report says truly whether each standing record was confirmed, and how many of a section's points are unconfirmed records.
22. Every count of contributors is true, and counts nobody twice.
    - A person counts for a point that they raised or a record that they've confirmed, even if their account is disabled. Nobody counts for an unconfirmed record.
    - The report's total includes people who have since withdrawn. A section counts the people who have a point in its theme now, so one person may count in several.
    - A total or a section with fewer than five says only that, in a preview too. The exact count is never sent to the public.

### Doing only what was meant

23. Pressing again in the same place never reverses what someone has just saved, or acts on someone else, without asking them.
24. If what someone is deciding on changes while they have it open, their next press is stopped, and they're told why. Where that press asks first, it's stopped once they accept. A second press goes ahead.
    - That covers the question for a new point or record, a quotation to approve, decline or remove, a theme to remove, a ticked point's place or words, the number of approvals that disabling will cancel, and a report to publish.
    - For approving, declining and publishing, it holds even if they couldn't have done so when they opened it, or it has been changed back. Only their own approval or decline, given on that screen, doesn't count as a change.
    - A removal or a move isn't stopped by the change that brought its button, or by one that comes with the reply to their own save.

## Other rules that a user would notice

### Consultations and themes

- A consultation closes at the end of its last day, New Zealand time. Until it's published, staff can close it early, or open it again by choosing a later day.
- A point is answered when it's in a theme whose response isn't blank. It's in at most one theme, and a theme has one response.
- A theme's title, a response, a reason, a lead-in, a record's occasion or speaker's name, or the name on a quotation is blank if it has only spaces and characters that draw nothing. A point whose saved reason is blank counts as not sorted.
- Contributors see their point's theme, response or reason as soon as it's saved, marked as a draft.
- No two themes in a consultation share a title. When titles or invited names are compared, case, extra spaces and hidden characters don't matter, but macrons and where the words break do.
- A quoted point can't be moved until its quotation is removed, and a theme can't be removed while it has points.
- Staff's list of themes gives each one's points and contributors, as in “12 points, 3 contributors”, or only its points if it has no contributors.
- Closing the quotation editor, or the dialog for a reason or a new theme, asks first if it has unsaved changes.

### Quotations

- A point is quoted at most once, in a paragraph of its own that has to have a lead-in. A theme's quotations are in the order of their points.
- Words are kept or left out whole, with their punctuation. A quotation has single spaces where its source has line breaks.
- A contributor chooses the name on each quotation, or none, and can change their mind until the report is published. The form starts with no name, unless it's asking again about a quotation that they'd approved under one.
- Approving a quotation that stands declined asks first, and any other approval or decline takes one press. The one that stands stays on the screen with its name or note, and its button is disabled.

### Records

- A record has its words, its speaker's name, whom they speak for, an occasion of up to 120 characters, and a day. The form keeps the occasion and the day for the next one.
- A speaker sees a record's occasion, its day and who recorded it. They aren't shown the name that staff typed, which is someone else's if the link was a mistake. They're asked to confirm it until they do or the report is published, even if it's set aside.
- Withdrawing an unconfirmed record asks a question of its own, on every screen. It says that staff recorded it, that withdrawing erases it for everyone, and that only the person who said it should. It offers Cancel, “This wasn't me”, which disowns it at once, and “I said this, withdraw it”.
- A withdrawn record loses its speaker's name, occasion and day with its words, and the report no longer says that it was a record.
- A disowned record leaves that person's screens and loses its speaker's name. It keeps its number, its place and its other details, and staff see that it was disowned.
- “What's left” warns of each standing record that's unconfirmed, the question before publishing gives their number, and staff can filter their points by it.

### The report

- A theme with no points is left out. A response's heading lists its points' numbers if there are up to ten, and otherwise says how many there are.
- Under that heading, a line says “Raised by 7 contributors.”, and then “3 of its points were recorded by staff and not confirmed.” if any were. A theme that has nothing but unconfirmed records gives only the second sentence. The report's note on quotations says that someone may count under several themes.
- The totals and the register only mention records if there's a standing one. “You raised points…” leaves out any that the reader never confirmed.

### People and mail

- Every button in the list of people asks first, and names the person. A change of role names the role, and Disable says how many approvals it will cancel. Delete says how many records it will unlink, if any, as they stand when it asks, and isn't stopped if that changes.
- A contributor is mailed when they're asked to approve, when a change cancels their approval or decline, when a record is linked to them, and when a report is published that has a standing point which they raised or confirmed. They aren't mailed when their quotation is removed.
- No request is mailed to a disabled account, and “What's left” marks a quotation that's waiting on one. Enabling the account mails one for each quotation that's waiting, and each standing record in a draft that's unconfirmed.
