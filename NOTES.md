# Notes

## Open questions for the owner

- **Is the te reo Māori right for this rohe?** The screens are in English with a few Māori words, which mana whenua should review, along with the app's name.

## Rules that must always hold

### Who may see and do what

- **A visitor** can read the consultations' questions and the published reports, and nothing else.
- **A contributor** is anyone with an account. They can raise points, withdraw their own, see where their own went, and approve or decline quotations of their own words. They can read and answer a record that's linked to their account, and are told who recorded it. Otherwise they can't see anyone else's words or name, except in a published quotation.
- **Staff** can also open consultations, read every point and who raised it, record what a speaker said, sort points into themes, set them aside, write responses, propose quotations and publish. They can invite contributors and disable them.
- **An admin** can also give out roles.

### Points

1. Nobody can raise a point in someone else's name, or change its words afterwards. Staff can record what a speaker said, but that's marked as their record, and only its speaker can correct it (rules 16 to 21).
2. No point is ever lost. Only the person who raised it, or a record's linked speaker, can withdraw it, and the report still lists its number.
3. A point can only be raised while its consultation is open. One account can raise at most 500 in it, counting those that it has withdrawn. A record can be made until publication, and is never part of anyone's 500.
4. The question can't be changed once it has a point or a record, and either is only saved under the wording that its author or its recorder was shown.

### Quotations

5. A quotation has its source's own words, in their order, and every omission is marked.
6. Only the person who is quoted can approve or decline, and only the wording that they were shown. That's whoever raised the point, even if they speak for an iwi, hapū or marae. They aren't named unless they ask to be.
7. A quotation is only published under the heading and summary, and in the paragraph, that its author saw and approved. Changing any of those, or the quotation, cancels their answer. Changing the response or a neighbouring paragraph doesn't. Disabling their account cancels their approval too, so no unpublished report has one from someone who has been disabled since they gave it.

### The report

8. A report can't be published until every point is answered, set aside with a reason, or withdrawn by its author.
9. A report can't be published with a quotation that isn't approved.
10. A report can't be published while people can still raise points.
11. Staff can't get around consent by pasting ten or more words in a row from anyone's standing point, in any consultation, into their own text. That includes titles and questions. The words are allowed if they already stand in something that staff have saved, in any consultation: a title, question, heading, summary, response, reason, or the text before or after a quotation. Quoted words don't count as staff's. A record's words are protected like any point's, confirmed or not. Nothing in a record counts as staff's own text, so it's neither checked nor allowed elsewhere. Nobody can overrule the check, and it has two limits. Withdrawn words aren't kept, so it can't spot them. And a long name that a point used first has to be shortened.
12. Nothing in a published consultation ever changes. So consent is final at publication, and contributors are told that before they approve.
13. Only staff can open a consultation, sort its points, write its report or publish it.
14. A report with fewer than five contributors says “Fewer than 5”, and the exact count is never sent to the public. The same holds for each of its sections, however many contributors the report has. That goes for previews, and for reports that are already published.
15. A point that isn't quoted isn't printed. The report accounts for it by its number.

### Records

A record is a point that staff have typed for its speaker, from a hui or from paper. It stands until it's withdrawn.

16. A record is never quoted until its speaker has confirmed it. Nobody but its linked speaker can confirm, correct, disown or withdraw it, and only until publication.
17. A correction also confirms a record. Changed words replace the recorded ones, and the point goes back to not sorted. Once it's confirmed, it's the speaker's like any point that they raised, and can't be corrected or disowned. Disabling their account leaves that standing.
18. Staff can link a record that has no account to one that's active or invited. That's never their own, the recorder's, or one that has disowned it. Withdrawing an invitation unlinks its records. Staff can't otherwise change, unlink or remove a record.
19. A record's day is never after the day that it's made, or the consultation's last day, in New Zealand.
20. The report accounts for every record, and says truly whether each standing one was confirmed. An unconfirmed one has to be answered or set aside, but doesn't otherwise hold the report up. A speaker counts as a contributor once they've confirmed a record, and nobody counts twice.
21. Only staff and the linked speaker see a record's words or details, apart from an approved quotation. Its occasion and day are never public.

### How many people raised a theme

22. What a section says of its contributors is true of the points under it, and counts nobody twice. It counts the people who have a point in that theme now, even if their account is disabled.
23. Nobody is counted for a record that they haven't confirmed. A section says how many of its points are unconfirmed records, if any are.

### Doing only what was meant

24. Pressing again in the same place never reverses what someone has just saved, or acts on someone else, without asking them.
25. If a quotation or a report changes while someone has it open, they're told before their answer or its publication goes ahead. That holds whether or not it could be approved or published when they opened it, and even if it has been changed back. Only their own answer, given on that screen, doesn't count as a change.
26. Inviting one person never gives them another's account or records. An address that's already invited is refused under any other name, and then nothing changes and nobody is mailed. An account is never renamed, so to correct a name, staff delete the invitation and invite again.

## Other rules that a user would notice

- A consultation closes at the end of its last day, New Zealand time. Until it's published, staff can close it early, or open it again by choosing a later day.
- A point is answered when it's in a theme whose response isn't blank. It's in at most one theme, and a theme has one response.
- A theme's title, a response, a reason, a lead-in, a record's occasion or speaker's name, or the name on a quotation is blank if it has only spaces and characters that draw nothing. A point whose saved reason is blank counts as not sorted. A point, a person's name, and a consultation's title and question can still be just a rare character that draws nothing, such as Braille's blank.
- Contributors see their point's theme, response or reason as soon as it's saved, marked as a draft.
- Withdrawing a point takes its words and its quotation off every screen, and can't be undone. Its author still counts as a contributor, unless it was a record that they hadn't confirmed. A record's speaker's name, occasion and day go with its words, and the report no longer says that it was a record. The store's log and backups may still hold withdrawn or corrected words.
- A point is quoted at most once, in a paragraph of its own that has to have a lead-in. A theme's quotations are in the order of their points.
- Words are kept or left out whole, with their punctuation. A quotation has single spaces where its source has line breaks.
- A contributor chooses the name on each quotation, or none, and can change their answer until the report is published. The form starts with no name, unless it's asking again about a quotation that they'd approved under one.
- Approving a quotation that stands declined asks first. Any other answer takes one press. The answer that stands stays on the screen with its name or note, and its button is disabled.
- The app doesn't check whom a contributor speaks for, or the name that they ask to be quoted under.
- Putting the old wording back doesn't bring an approval back.
- An approval that was saved before the approval screen showed the summary still stands, until that summary changes.
- Inviting someone again under the same name sends a new link, and keeps the name as it was first typed. Names are compared as themes' titles are: case, extra spaces and hidden characters don't matter, but macrons and where the words break do.
- Every button in the list of people asks first, and names the person. That includes Enable, since a second press could land on it. A change of role names the role, and Delete says how many records it will unlink, if any, as they stand when it asks.
- Staff are asked before they disable an account, and are told how many approvals that will cancel. If the number changes meanwhile, they have to press again. The account's declines, its points and published reports stay as they are, and enabling it restores no approval. “What's left” marks a quotation that's waiting on a disabled account.
- If saved data has an approval in a draft from an account that's disabled, it's cancelled as the server starts. One from an account that an earlier release disabled and then enabled stands, since that left no trace.
- A declined or unanswered quotation holds the report up until it's approved or removed.
- If a question, a quotation, a report or a ticked point's place or words change while someone has it open, their next press to answer, record, publish or move it is stopped, and they're told why. Where that press asks first, it's stopped once they accept. A second press goes ahead.
- Closing the quotation editor, or the dialog for a reason or a new theme, asks first if it has unsaved changes.
- A quoted point can't be moved until its quotation is removed, and a theme can't be removed while it has points.
- No two themes in a consultation share a title, whatever its case, spacing or hidden characters. A theme with no points is left out of the report.
- A response's heading lists its points' numbers if there are up to ten, and otherwise says how many there are.
- Under that heading, a line says “Raised by 7 contributors.”, and then “3 of its points were recorded by staff and not confirmed.” A theme that has nothing but unconfirmed records gives only the second sentence. Reports that are already published have the line too. It isn't part of what anyone approves, so a change in it cancels no approval. Someone with points in several themes counts in each, and the report's note on quotations says so.
- Staff's list of themes gives each one's points and contributors, as in “12 points, 3 contributors”, or only its points if it has no contributors.
- The check for pasted words ignores case, macrons and hidden characters such as soft hyphens, and reads punctuation as a space. It reads the fields of one form as one text, so a paste can't be split between them. Words that a speaker has corrected away are no longer protected, and ones that staff saved as their own before recording them stay allowed. Wording that staff have since changed or removed everywhere no longer counts as theirs. A paste that an earlier release let through stays, and does count as theirs. It can't spot a shorter phrase, a paraphrase, a name, or a paste that's disguised on purpose.
- A contributor is mailed when they're asked to approve, when a change cancels their answer, when a record is linked to them, and when a report that has one of their standing points is published. A record only counts as one of those once they've confirmed it, so a speaker who hasn't isn't told that the report is out. They aren't mailed when their quotation is removed. No request is mailed to a disabled account, and enabling it mails one for each quotation that's waiting, and each standing record in a draft that's unconfirmed.
- A record has its words, its speaker's name, whom they speak for, an occasion of up to 120 characters, and a day. The form keeps the occasion and the day for the next one.
- A speaker sees a record's occasion, its day and who recorded it. They aren't shown the name that staff typed, which is someone else's if the link was a mistake. It's among their things to answer until they do, even if it's set aside, or until publication.
- Withdrawing an unconfirmed record asks a question of its own, on every screen. It says that staff recorded it, that withdrawing erases it for everyone, and that only the person who said it should. It offers Cancel, “This wasn't me”, which disowns it at once, and “I said this, withdraw it”.
- A disowned record leaves that person's screens and loses its speaker's name. It keeps its number, its place and its other details. Staff see that it was disowned, but not by whom.
- Withdrawing an invitation leaves a published consultation's records as they're saved (rule 12). Their account is gone, so only staff can read them.
- “What's left” warns of each standing record that's unconfirmed, the question before publishing gives their number, and staff can filter their points by it.
- A report's totals and register only mention records if it has a standing one. “You raised points…” leaves out any that the reader never confirmed.
