# Notes

## Open questions
The brief is silent on these. Each says what the app does today.

- **Should someone have flags before they've ever signed in?** They do, since their first version dates from when their details were recorded. So if the owner invites them with the wrong location and then corrects it, they're shown that location's passages as their old text. Clearing their details before the correction avoids that. The alternative is to start when they accept the invitation.
- **Is a new name for a location or a contract type a draft?** It isn't, so employees see a new name for theirs at once. Yet the Publish screen lists it as a change since the last edition. The alternative is to show them the edition's names.
- **Is a topic the same if it's deleted, and written again in the same words under a new title?** It isn't, so everyone is told that one has gone and another is new. Matching by words would prevent that, but would hide a new topic that happens to say "This doesn't apply to you" as a deleted one did.
- **Is a heading part of someone's "own text"?** It isn't. Renaming or reordering topics flags nobody, even if "Paid leave" becomes "Unpaid leave". The alternative is to flag a new heading for everyone.
- **Should a change that isn't a revision be flagged?** It is. If an anniversary or a move changes someone's text, they're told, with that as the reason.
- **Which reason is shown if several things changed someone's text?** The last of them. A corrected start date counts as a change of service.
- **May the app keep someone's earlier location, contract and start date?** It does, with the day on which each was replaced, until their details are cleared. Otherwise it couldn't tell a move from a revision. No screen shows them.
- **What does someone read if their location or contract type was added after the last edition?** Nothing, until the next one, since nobody has checked the passages for them. They and the owner are both told. Someone who moves there loses the handbook that they had. The alternative is to let them keep it meanwhile.
- **Whose midnight begins an anniversary?** UTC's, for every location.
- **Does a break in service count?** The app knows only a start date, so the owner adjusts that.
- **Should an invisible character that isn't a space, such as a soft hyphen or a zero-width one, flag a revision?** It does. They're kept, since some languages need them.
- **Must every edition be kept for good?** Each is kept whole, in memory. A hundred editions of 480 passages take about 120 MB.

## Rules that must always hold

### Who may see and do what
- A **visitor** sees nothing, and can't join without an invitation.
- An **employee** reads their own version of the latest edition, previews their next anniversary, and marks their own changes as read.
- A **writer** also reads and edits the draft, sees its gaps and contradictions, and reads the draft or any edition as any audience.
- An **owner** also keeps the lists of locations and contract types, invites people, records their details and publishes.
- Employees never see drafts. They see only their own passages: today's, earlier ones that have since changed, and those for their next anniversary.
- Only the person and the owners see someone's location, contract and start date. Only an owner can change them.

### Publishing
- The handbook is published only when every combination of location, contract type and years of service gets exactly one passage on every topic. That includes combinations that nobody has today.
- Every group that would get no passage on a topic, or more than one, is reported with an example. Nobody else is.
- What's published is the draft that the owner was looking at.
- A published edition never changes. Editions are numbered from 1, with none skipped.

### Reading
- An employee gets the passages for their location, their contract and their whole years of service today.
- A topic is flagged for someone only when its text differs from what they last marked as read, or else from their first version, and then it always is.
- A change is called a revision only if an edition changed their own text on the day that it came out. A topic that's new or has gone is labeled as that.
- Everyone who has a version has a record of what they last read, and it names a version that was their own.
- Nobody else can mark someone's changes as read, and nobody marks a change as read that they weren't shown.
- The anniversary preview shows what the latest edition will give them on that day.

### Editing
- Saving a form never silently undoes someone else's save, and nobody deletes a passage, a topic or a location that has changed since they saw it.
- A location or a contract type can't be removed while a person or a draft passage has it.

## Other rules
- A passage can be for any location, only some, or all but some, and the same for contract types. So a new location gets the passages that don't list theirs one by one.
- A condition names up to 60 years of service. "At least 2, and under 5" ends the day before the fifth anniversary.
- Someone who started on February 29 has their anniversary on March 1 in other years. Someone who hasn't started yet reads the handbook for their first year.
- A draft with no topic, no location or no contract type can't be published, and nor can one that's the same as the latest edition.
- A passage is plain text of up to 10,000 characters, counted with a blank line between its paragraphs. Each line is a paragraph, or a bullet if it begins with "- ". Extra spaces and blank lines are dropped, and a space of any other kind, such as a no-break one, becomes a plain one. So they never flag a change.
- A revision that's taken back before someone marks it as read is no longer flagged. A topic that's new or has gone is flagged for everyone.
- A topic that's deleted and written again is the same topic if it has the title that it was last published with, or else the one that it had when the reader last marked their changes as read. If several were last published with that title, it's the latest of them. Otherwise they're told that one has gone and another is new.
- Changes can't be marked as read while a search hides any of them.
- Clearing someone's details clears their flags too. A disabled account keeps its details.
- Two topics, two locations or two contract types can't share a name, whatever its case or its spacing.
- An owner can see whether each person has unread changes. An edition's note is only for writers and owners.
