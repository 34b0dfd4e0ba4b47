# Notes

## Open questions
The brief is silent on these. Each says what the app does today.

- **Is a heading part of someone's "own text"?** It isn't. Renaming or reordering topics flags nobody.
- **Should a change that isn't a revision be flagged?** It is. If an anniversary or a move changes someone's text, they're told, with that as the reason.
- **What does someone read if their location or contract type was added after the last edition?** Nothing, until the next one, since nobody has checked the passages for them. They and the owner are both told.
- **Whose midnight begins an anniversary?** UTC's, for every location.
- **Does a break in service count?** The app knows only a start date, so the owner adjusts that.

## Rules that must always hold

### Who may see and do what
- A **visitor** sees nothing, and can't join without an invitation.
- An **employee** reads their own version of the latest edition, previews their next anniversary, and marks their own changes as read.
- A **writer** also reads and edits the draft, sees its gaps and contradictions, and reads the draft or any edition as any audience.
- An **owner** also keeps the lists of locations and contract types, invites people, records their details and publishes.
- Employees never see drafts, or the passages that are for other people.
- Only the person and the owners see someone's location, contract and start date. Only an owner can change them.

### Publishing
- The handbook is published only when every combination of location, contract type and years of service gets exactly one passage on every topic. That includes combinations that nobody has today.
- Every group that would get no passage on a topic, or more than one, is reported with an example. Nobody else is.
- What's published is the draft that the owner was looking at.
- A published edition never changes.

### Reading
- An employee gets the passages for their location, their contract and their whole years of service today.
- A topic is flagged for someone only when its text differs from what they last read, and then it always is.
- Nobody else can mark someone's changes as read, and nobody marks a change as read that they weren't shown.
- The anniversary preview shows what the latest edition will give them on that day.

### Editing
- Nobody's save silently undoes someone else's.
- A location or a contract type can't be removed while a person or a draft passage has it.
