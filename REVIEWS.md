# Reviews

Each review describes the commit that it names. The three bugs below have since been fixed, and so has the renaming of an invited account. Gap 4 now has a warning.

## 2027-01-08, at e2200b1

I read the server and the page, and drove the built server by its calls and in Chromium, at desktop, tablet and phone sizes. I tried odd text in points, titles and pastes, edge dates, repeated calls, presses made twice, two staff editing one quotation, the record form's account picker, leaving unsaved text, signing out on a shared device, printing, a mail relay that was down or refused some addresses, restarts, and up to 30,000 points.

### Bug: pressing Decline twice approves the quotation

- **Input.** Staff ask to quote Hine. She opens the request, types “Please do not quote me” and presses Decline. She presses again 0.6 s or 1 s later, without moving the pointer, as someone does who double-clicks slowly or isn't sure that the first press took.
- **Right answer.** The quotation stays declined, and holds the report up. She only ever aimed at Decline, and SPEC.md quotes people only where they've approved.
- **What it did.** The first press saved her refusal, and left Approve under her pointer. The second saved an approval, with no question asked, and her note was gone. Staff then published, and a visitor read her words, which can't be undone (rule 12). Her screen does change to “Approved”, so she can decline again if she notices in time.
- **Where.** With a mouse at 1200×900, 1366×768 and 1920×1080, and by touch at 820×1180 and 390×800. It's the same when she takes an approval back under “Changed your mind?”. A quick double-click or double-tap is safe, and so is a second press before the reply has come. Pressing Approve twice left it approved.

### Known gaps, for the owner to decide

README.md or NOTES.md names each of these, and I saw each happen.

1. **One staff member can publish words in anyone's name.** I recorded “We fully support the outfall.” for Koro, linked it to a second account of my own, confirmed it there, and approved it as “Koro, Te Puna Marae”. The report printed that, with the record marked as confirmed by its speaker. Each extra account also counts as another contributor.
2. **Staff can name someone who chose not to be named.** After Hine approved “The weir is unsafe.” unnamed, I changed the response below it to “Hine is wrong about the weir.” Her approval stood, and it was published.
3. **Withdrawing a point lets staff publish its words.** Hine withdrew a point about her whānau being sick. I then pasted all 14 words into a summary, and it was published without her being asked.
4. **A wrong link lets the wrong person erase a record.** Koro's record was linked to Tama, who withdrew it. Its words are gone, and the report lists it as withdrawn by the person who raised it.
5. **Disabling someone stops them from withdrawing.** Their point stays in the report. Staff can disable any contributor.
6. **A flood of points can stop a report for good.** Thirty accounts, which anyone can make, each raised 500 points of 3,000 emoji. Staff's list of points and “What's left” then failed for lack of memory, and no other screen can sort a point. That's at 15,000 points, where README.md says 20,000. The list still loaded with 10,000 of those, and with 25,000 of the longest in ordinary letters.

### Too small to call bugs

- Staff can set 2,000 points aside at once with a 1,000-character reason, but moving them all again fails with “the request is too large”. Moving 1,200 at a time works.
- NOTES.md says that staff don't see who disowned a record. Any of them who tries to link it to that person is told “They've said that this wasn't them.”

## 2027-01-08, a second review, at c0a0deb

I read the server and the page, and looked where the review above didn't. In Chromium I tried screens left open while others changed things, Back and reload, a session that ends mid-sentence, someone demoted mid-screen, the People screen, searching and filtering with points ticked, and the screens at 2,000 of the longest points. By its calls I tried repeated and withdrawn invitations, addresses with macrons, 900 near-pastes in odd Unicode, upgrades from two earlier releases, killing the server while four people wrote, a call repeated across a crash, a second server on the same data, and a store that was cut short, altered or missing a file. I didn't try backups. No code has changed, so the bug above is still open.

### Bug 1: Publish isn't stopped if the preview was opened before the report was ready

- **Input.** A consultation has closed, and only Hine's approval is outstanding. Sam opens the preview, and reads the response “We will fix the weir.” While it's open, a colleague changes that to “We will do nothing.”, and then Hine approves. Publish appears. Sam presses it, and then “Publish it”.
- **Right answer.** That press is stopped, and Sam is told that the report has changed. NOTES.md says that if a report changes while someone has it open, their next press to publish is stopped.
- **What it did.** It published at the first press, with only the usual question, and a visitor read “We will do nothing.” That can't be undone (rule 12). The preview does redraw, but nothing says that the response has changed.
- **Where.** It's the same if the last step is closing the consultation, or if the only change is the last approval, which adds a paragraph and a name that Sam hasn't read. The press is stopped, rightly, if the preview was ready when it was opened, or if the change comes after Publish has appeared.
- **Approve does it too.** Hine opens a quotation that she has already approved. While it's open, staff remove it and ask again with the lead-in “A crank said”. Her first press on Approve is saved, and she isn't told that the wording changed, though the badge does go back to “Waiting for approval”.

### Bug 2: pressing Delete twice deletes the next person's invitation too

- **Input.** Aroha and Awhina are invited, each has a record linked to her, and they're next to each other on the People screen. Staff press Aroha's Delete, and press again 0.6 to 1 s later without moving the pointer.
- **Right answer.** Only Aroha's invitation goes. Staff never aimed at Awhina's.
- **What it did.** It deleted both, with no question and no notice. Awhina's mailed link then said “This link has been used or has expired.”, and her record was unlinked, so she can't confirm it. Staff who notice have to invite her again, and link each of her records by hand.
- **Where.** With a mouse at 1200×900, 1920×1080 and 820×1180. A quick double-click is safe. In the same way, two presses on a staff member's “Make contributor”, 0.8 s apart, left them as staff, who can read every point.

### More known gaps, for the owner to decide

README.md or NOTES.md names each of these, and I saw each happen.

7. **One point can stop the council from ever citing a law or a link.** Hine's point quoted section 6(e) of the Resource Management Act, and Tama's had the address of the council's river plan, which counts as more than ten words. After that report was published, a new consultation's question was refused for having either. Nobody can overrule that, and a published point can't be withdrawn.
8. **Correcting a record lets staff publish what was taken out.** Hine corrected “My brother Rewi has been pouring sheep dip into the creek behind the marae.” to “The creek is dirty.” The old sentence had been refused as a summary, and was now saved and published.
9. **A contributor can publish any text as their name.** Hine approved as “Mayor Jane Smith, who takes bribes”, and the report printed it. With bug 1, staff needn't have seen it.
10. **An approval from before summaries were shown is published under a summary that its author never saw.** On the release at 1827454, Hine approved under her name, and staff then wrote the summary “A few cranks complained.” After the upgrade her approval stood, and it was published.

### Too small to call bugs

- Changing a theme's heading turns a declined quotation back into “Waiting for approval” (rule 7), and takes the person's note off staff's screen, even if it says never to quote them.
- Inviting a second person at an address that's already invited, such as a whānau's shared one, renames the first person's account without a word.
