# Notes

## Open questions
There are none.

## Rules that must always hold

### Who may see and do what
- A **visitor** sees nothing, and can't join without an invitation.
- An **employee** reads their own version of the latest edition, previews their next anniversary, acknowledges their own handbook and reads their own records.
- A **writer** also reads and edits the draft, sees its gaps and contradictions, and reads the draft or any edition as any audience.
- An **owner** also keeps the lists of locations and contract types, invites people, records their details, publishes, reads anyone's records and sends reminders.
- Employees never see drafts. They see only their own passages: today's, earlier ones that have since changed, and those for their next anniversary.
- An employee's own screens show nothing that the Publish screen lists as still to go out. So they name their location and contract type as the latest edition does.
- Only the person and the owners see someone's location, contract, start date and records. Only an owner can change those details.

### Publishing
- The handbook is published only when every combination of location, contract type and years of service gets exactly one passage on every topic. That includes combinations that nobody has today. It holds for an edition of one topic too, with the locations and contract types that it keeps from the latest edition.
- Every group that would get no passage on a topic, or more than one, is reported with an example. Nobody else is.
- Publish never says that someone's text changes when it doesn't, or the reverse.
- What's published is the draft that the owner was looking at. If they chose one topic, employees get nothing from the draft of any other.
- Publishing leaves the draft as it was, so no writer's work is lost.
- A published edition never changes, and every one is kept. Editions are numbered from 1, with none skipped.

### Reading
- An employee gets the passages for their location, their contract and their whole years of service today.
- Everyone who has a version has a bookmark, which names a version that was their own: the one that they last acknowledged or marked as read, or else their first.
- A topic is flagged for someone only when its text differs from the text at their bookmark, and then it always is.
- Nobody is flagged for a change from before they accepted their invitation. Their first version is the one that they have at that moment, or else the first that they get afterwards. Choosing a new password clears nothing.
- A change is called a revision only if an edition changed their own text, on the day that it came out or else on the day that they got a handbook back. A topic that's new or has gone is labeled as that.
- Nobody else can mark someone's changes as read, and nobody marks a change as read that they weren't shown.
- The anniversary preview shows what the latest edition will give them on that day.

### Acknowledging
- A record has just the handbook that its person was shown, headings included. Only they can make it, and nobody can change or remove it.
- Nobody is "Up to date" unless their latest record has their text of today.
- An edition that leaves someone's text as it was never mails them, or asks them to acknowledge again.

### Mail
- A mail about someone's handbook goes to them alone. It has no heading, passage or edition's note, and not their location, contract or start date.
- Invitees and disabled accounts get no such mail, and nobody gets two reminders in one UTC day.
- Mail never holds up publishing.

### Editing
- Saving a form never silently undoes someone else's save, and nobody deletes a passage, a topic or a location that has changed since they saw it.
- A location or a contract type can't be removed while a person or a draft passage has it.

## Other rules

### Writing
- A passage can be for any location, only some, or all but some, and the same for contract types. So a new location gets the passages that don't list theirs one by one.
- A condition names up to 60 years of service. "At least 2, and under 5" ends the day before the fifth anniversary.
- A passage is plain text of up to 10,000 characters, counted with a blank line between its paragraphs. Each line is a paragraph, or a bullet if it begins with "- ". Extra spaces and blank lines are dropped, and a space of any other kind, such as a no-break one, becomes a plain one. So they never flag a change.
- A passage that was saved with a no-break space, or with one of README.md's four invisible characters, keeps it until its words change. Deleting such a passage and writing it again does flag it once.
- A title has up to 80 characters, the name of a location or a contract type 40, a person's name 100, and an edition's note 300.
- Two topics, two locations or two contract types can't share a name, whatever its case, its spacing, the encoding of its accents or those four characters.
- A title in one of the app's own sentences keeps its own direction there. A revised paragraph takes the direction of its new words. If any title has letters that run from right to left, the Publish screen's changes put titles on lines of their own.

### People's details
- An anniversary begins at midnight UTC, for every location. Service counts from the start date alone, so the owner adjusts that for a break.
- Someone who started on February 29 has their anniversary on March 1 in other years. Someone who hasn't started yet reads the handbook for their first year.
- Someone whose location or contract type was added after the last full edition has nothing to read until the next full one, even if they had a handbook before they moved. They and the owner are both told.
- The draft and the People and Company screens use a new name for a location or a contract type at once.
- Someone's earlier location, contract and start date are kept, with the day on which each was replaced, until their details are cleared. No screen shows them.
- Clearing someone's details clears their flags too, and they have to acknowledge afresh. Their records stay. A disabled account keeps its details.

### Publishing
- A draft with no topic, no location or no contract type can't be published, and nor can one that's the same as the latest edition.
- An edition's note is only for writers and owners.
- The Publish screen's figures and names compare the latest edition with the draft. So taking back a revision counts as changing someone's text, even if they never read it. They leave out invitees and disabled accounts.
- Publishing, People, the Publish screen and reminders each answer within two seconds, for 3,000 people, 150 topics and 250 editions.

### Publishing one topic
- An owner is offered "Publish just this topic" for each topic of the latest edition whose title or passages differ in the draft, even if a passage was only deleted and written again. They first see its changes and whose text those would change, and can add a note.
- Topics that are new, deleted, or deleted and written again wait for a full edition. So do their order, and any change to the locations and contract types, even a new name. A passage for a new one goes out with its topic, but nobody there gets it until then, and a topic still has to cover one that was removed.
- It's refused if the topic would share its title with another topic of the latest edition, if it has been edited since the owner was shown it, even if it was changed back, or if another edition has come out. Nothing else in the draft stops it, and nor does moving the topic.

### Flags
- Someone's text is just their passages. A new title, a new order of topics or a new name for a location or a contract type flags nobody, even if "Paid leave" becomes "Unpaid leave".
- A revision that's taken back before someone marks it as read is no longer flagged. A topic that's new or has gone is flagged for everyone.
- If an anniversary or a move changes someone's text, it's flagged with that as the reason. If several things changed it, the reason is the last of them. A corrected start date counts as a change of service. When someone gets a handbook back, in the location and contract type that they left, the editions that they missed count first, all as one, and any change in their service last.
- A topic that's deleted and written again is the same topic if it has the title that it was last published with, or else the one that it had when the reader last marked their changes as read. If several were last published with that title, it's the latest of them. Titles that the draft would refuse as duplicates count as one. Under any other title it's a new topic, even in the same words, so they're told that one has gone and another is new. The Publish screen and the mail take a topic to be the same for each person just when their flags do.

### Acknowledging and records
- Until someone has acknowledged, they're told so, and offered "I have read my handbook" in place of Mark as read. It clears any flags. From then on, each Mark as read is an acknowledgement too. A repeat with nothing new to acknowledge records nothing and isn't refused, however old its page is.
- Neither button is offered while a search hides any topic, even one that hasn't changed or is flagged as gone.
- "I have read my handbook" is refused if their text has changed since it was shown, and Mark as read if their flags have, even if only in a reason. A change to other people's passages stops neither. A new heading or a flag's reason doesn't stop the first, but details that are cleared or changed back meanwhile may, until they look again.
- A record has its time in UTC, the edition's number, their location and contract type as that edition names them, their years of service, and every heading and passage. It has its person's name as it was then, and also shows today's if that differs.
- An open page follows new editions. If they've changed nothing on it but the edition's number, the record names the edition that it was opened at. Otherwise it names the one that's on the screen.
- The menu marks Records on someone's own records, and People on anyone else's.
- People shows "Not acknowledged" in place of "Up to date" or "Unread changes" until someone has acknowledged, and the date in UTC of their latest record.

### Mail and reminders
- Someone is mailed about their handbook only while they have something to acknowledge, so that People shows "Not acknowledged" or "Unread changes". Publishing mails those of them whose own text it changes, or who had no version until then. Reminders go to all of them who haven't had one that day, and a mail about an edition doesn't count as one. A move or an anniversary sends no mail.
- The owner confirms how many reminders will go. If that number has changed meanwhile, none goes, and they're asked to try again.
- A mail that the relay doesn't take is tried again until it does, even if its person has acknowledged meanwhile. Disabling their account drops it, and enabling that again doesn't bring it back.
- Nobody is sent a reminder while an earlier one is waiting for the relay. A late one also counts for the day on which it goes out.
- If mail isn't set up, the Publish screen says that nobody will be told, and reminders are refused. Setting it up later sends nothing about those editions.
