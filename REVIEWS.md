# Reviews

## 2027-01-08, at e2200b1

I read the server and the page, and drove the built server by its calls and in Chromium, at desktop, tablet and phone sizes. I tried odd text in points, titles and pastes, edge dates, repeated calls, presses made twice, two staff editing one quotation, the record form's account picker, leaving unsaved text, signing out on a shared device, printing, a mail relay that was down or refused some addresses, restarts, and up to 30,000 points.

### Bug: pressing Decline twice approves the quotation

- **Input.** Staff ask to quote Hine. She opens the request, types “Please do not quote me” and presses Decline. She presses again 0.6 s or 1 s later, without moving the pointer, as someone does who double-clicks slowly or isn't sure that the first press took.
- **Right answer.** The quotation stays declined, and holds the report up. She only ever aimed at Decline, and SPEC.md quotes people only where they've approved.
- **What it did.** The first press saved her refusal, and left Approve under her pointer. The second saved an approval, with no question asked, and her note was gone. Staff then published, and a visitor read her words, which can't be undone (rule 12). Her screen does change to “Approved”, so she can decline again if she notices in time.
- **Where.** With a mouse at 1200×900, 1366×768 and 1920×1080, and by touch at 820×1180 and 390×800. It's the same when she takes an approval back under “Changed your mind?”. A quick double-click or double-tap is safe, and so is a second press before the reply has come. Pressing Approve twice left it approved.

### Known gaps, for the owner to decide

README.md or NOTES.md names each of these, and I saw each happen.

1. **One staff member can publish words in anyone's name.** I recorded “We fully support the outfall.” for Koro, linked it to a second account of my own, confirmed it there, and approved it as “Koro, Te Puna Marae”. The report printed that, with the record marked as confirmed by its speaker. Each extra account also counts as another contributor.
2. **Staff can name someone who chose not to be named.** After Hine approved “The weir is unsafe.” unnamed, I changed the response below it to “Hine is wrong about the weir.” Her approval stood, and it was published.
3. **Withdrawing a point lets staff publish its words.** Hine withdrew a point about her whānau being sick. I then pasted all 14 words into a summary, and it was published without her being asked.
4. **A wrong link lets the wrong person erase a record.** Koro's record was linked to Tama, who withdrew it. Its words are gone, and the report lists it as withdrawn by the person who raised it.
5. **Disabling someone stops them from withdrawing.** Their point stays in the report. Staff can disable any contributor.
6. **A flood of points can stop a report for good.** Thirty accounts, which anyone can make, each raised 500 points of 3,000 emoji. Staff's list of points and “What's left” then failed for lack of memory, and no other screen can sort a point. That's at 15,000 points, where README.md says 20,000. The list still loaded with 10,000 of those, and with 25,000 of the longest in ordinary letters.

### Too small to call bugs

- Staff can set 2,000 points aside at once with a 1,000-character reason, but moving them all again fails with “the request is too large”. Moving 1,200 at a time works.
- NOTES.md says that staff don't see who disowned a record. Any of them who tries to link it to that person is told “They've said that this wasn't them.”
