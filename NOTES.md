# Notes

## Open questions for the owner

- **Can consent be taken back after publication?** For now it can't. A published report is a fixed public record, and contributors are told so before they approve.
- **Should the report print every point in full?** It doesn't, since that would quote people who haven't agreed to it. It accounts for each point by its number.
- **May staff enter what was said at a hui?** Not yet. Everyone submits their own words, so that nobody else can approve a quotation for them.
- **Who approves for an iwi, hapū or marae?** Whoever submitted the point. The app doesn't check whom they speak for, or the name that they ask to be quoted under.
- **Is one response enough for all the points in a theme?** It's taken to be. The app can't judge whether a response is a good one, so contributors see it while it's still a draft.
- **Is the te reo Māori right for this rohe?** The screens are in English with a few Māori words, which mana whenua should review, along with the app's name.

## Rules that must always hold

### Who may see and do what

- **A visitor** can read the consultations' questions and the published reports, and nothing else.
- **A contributor** is anyone with an account. They can raise points, withdraw their own, see where their own went, and approve or decline quotations of their own words. They can't see anyone else's words or name, except in a published quotation.
- **Staff** can also open consultations, read every point and who raised it, sort points into themes, set them aside, write responses, propose quotations and publish. They can invite contributors and disable them.
- **An admin** can also give out roles.

### Points

1. Nobody can raise a point in someone else's name, or change its words afterwards.
2. No point is ever lost. Only the person who raised it can withdraw it, and the report still lists its number.
3. A point can only be raised while its consultation is open.
4. The question can't be changed once someone has answered it.

### Quotations

5. A quotation has its source's own words, in their order, and every omission is marked.
6. Only the person who is quoted can approve or decline, and only the wording that they were shown.
7. Changing a quotation, the paragraph around it or the heading above it cancels its approval.

### The report

8. A report can't be published until every point is answered or set aside with a reason.
9. A report can't be published with a quotation that isn't approved.
10. A report can't be published while people can still raise points.
11. Staff can't get around consent by pasting a passage of someone's point into their own text.
12. Nothing in a published consultation ever changes.
13. Only staff can open a consultation, sort its points, write its report or publish it.
