# Notes

## Open questions
There are none.

## Rules that must always hold

### Who may see and do what
- A **visitor** sees nothing, and can't join without an invitation.
- An **employee** reads their own version of the latest edition, previews their next anniversary, acknowledges their own handbook and reads their own records.
- A **writer** also reads and edits the draft, sees its gaps and contradictions, and reads the draft or any edition as any audience.
- An **owner** also keeps the lists of locations and contract types, invites people, records their details, publishes, reads anyone's records and sends reminders.
- Employees never see drafts. They see only their own passages: today's, earlier ones that have since changed, and those for their next anniversary.
- An employee's own screens show nothing that the Publish screen lists as still to go out. So they name their location and contract type as the latest edition does.
- Only the person and the owners see someone's location, contract and start date. Only an owner can change them.
- Only the person and the owners can list or open someone's records.

### Publishing
- The handbook is published only when every combination of location, contract type and years of service gets exactly one passage on every topic. That includes combinations that nobody has today. It holds for an edition of one topic too, with the locations and contract types that it keeps from the latest edition.
- Every group that would get no passage on a topic, or more than one, is reported with an example. Nobody else is.
- Publish never says that someone's text changes when it doesn't, or the reverse.
- What's published is the draft that the owner was looking at, or just the one topic of it that they were.
- Publishing one topic gives employees nothing from the draft of any other topic.
- Publishing leaves the draft as it was, so no writer's work is lost.
- A published edition never changes, and every one is kept. Editions are numbered from 1, with none skipped.

### Reading
- An employee gets the passages for their location, their contract and their whole years of service today.
- A topic is flagged for someone only when its text differs from what they last acknowledged or marked as read, or else from their first version, and then it always is.
- Nobody is flagged for a change from before they accepted their invitation. Their first version is the one that they have at that moment, or else the first that they get afterwards. Choosing a new password clears nothing.
- A change is called a revision only if an edition changed their own text, on the day that it came out or else on the day that they got a handbook back. A topic that no edition changed is never flagged as revised. A topic that's new or has gone is labeled as that.
- Everyone who has a version has a bookmark at what they last read, and it names a version that was their own.
- Nobody else can mark someone's changes as read, and nobody marks a change as read that they weren't shown.
- The anniversary preview shows what the latest edition will give them on that day.

### Acknowledging
- A record has just the handbook that its person was shown, headings included. Only they can make it, and nobody can change or remove it.
- Nobody is "Up to date" unless their latest record has their text of today.
- An edition that leaves someone's text as it was never mails them, or asks them to acknowledge again.

### Mail
- A mail about someone's handbook goes to them alone. It has no heading, passage or edition's note, and not their location, contract or start date.
- Invitees and disabled accounts get no such mail, and nobody gets two reminders in one UTC day.
- Mail never holds up publishing.

### Editing
- Saving a form never silently undoes someone else's save, and nobody deletes a passage, a topic or a location that has changed since they saw it.
- A location or a contract type can't be removed while a person or a draft passage has it.

## Other rules
- A passage can be for any location, only some, or all but some, and the same for contract types. So a new location gets the passages that don't list theirs one by one.
- A condition names up to 60 years of service. "At least 2, and under 5" ends the day before the fifth anniversary.
- An anniversary begins at midnight UTC, for every location. Service counts from the start date alone, so the owner adjusts that for a break.
- Someone who started on February 29 has their anniversary on March 1 in other years. Someone who hasn't started yet reads the handbook for their first year.
- Someone whose location or contract type was added after the last full edition has nothing to read until the next full one, even if they had a handbook before they moved. They and the owner are both told.
- A draft with no topic, no location or no contract type can't be published, and nor can one that's the same as the latest edition.
- A passage is plain text of up to 10,000 characters, counted with a blank line between its paragraphs. Each line is a paragraph, or a bullet if it begins with "- ". Extra spaces and blank lines are dropped, and a space of any other kind, such as a no-break one, becomes a plain one. So they never flag a change.
- A title in one of the app's own sentences keeps its own direction there. A revised paragraph takes the direction of its new words. If any title has letters that run from right to left, the Publish screen's changes put titles on lines of their own.
- The four invisible characters that README.md lists are dropped from passages, titles, the names of locations and contract types, and searches.
- A saved passage that has one of those, or a no-break space, keeps it until its words change. Deleting such a passage and writing it again does flag it once.
- A heading isn't part of someone's text. Renaming or reordering topics flags nobody, even if "Paid leave" becomes "Unpaid leave".
- If an anniversary or a move changes someone's text, it's flagged with that as the reason. If several things changed it, the reason is the last of them. A corrected start date counts as a change of service.
- When someone gets a handbook back, in the location and contract type that they left, the editions that they missed count first, all as one, and any change in their service last.
- A revision that's taken back before someone marks it as read is no longer flagged. A topic that's new or has gone is flagged for everyone.
- A topic that's deleted and written again is the same topic if it has the title that it was last published with, or else the one that it had when the reader last marked their changes as read. If several were last published with that title, it's the latest of them. Titles that the draft would refuse as duplicates count as one. Under any other title it's a new topic, even in the same words, so they're told that one has gone and another is new.
- Mark as read is refused if someone's flags have changed since they were shown, even if only in a reason. An edition that changes only other people's passages doesn't stop it.
- Mark as read isn't offered while a search hides any topic, even one that hasn't changed or is flagged as gone.
- Someone's earlier location, contract and start date are kept, with the day on which each was replaced, until their details are cleared. No screen shows them.
- Clearing someone's details clears their flags too, and they have to acknowledge afresh. Their records stay. A disabled account keeps its details.
- The draft and the People and Company screens use a new name for a location or a contract type at once. A new name flags nobody.
- Two topics, two locations or two contract types can't share a name, whatever its case, its spacing, the encoding of its accents or those four characters.
- Publishing, People, the Publish screen and reminders each answer within two seconds, for 3,000 people, 150 topics and 250 editions.
- The Publish screen's figures and names leave out disabled accounts, and people who haven't accepted their invitation.
- Those figures and names compare the latest edition with the draft, and take a topic to be the same for each person just when their flags do. So does the mail. Taking back a revision counts as changing their text, even if they never read it.
- An edition's note is only for writers and owners.

### Publishing one topic
- An owner is offered "Publish just this topic" for each topic of the latest edition whose title or passages differ in the draft, even if a passage was only deleted and written again. They first see its changes and whose text those would change, and can add a note.
- It makes the next edition, with that topic's title and passages from the draft, and all else as in the latest. Flags, mail and records follow as for any edition.
- Topics that are new, deleted, or deleted and written again wait for a full edition. So do their order, and any change to the locations and contract types, even a new name. A passage for a new one goes out with its topic, but nobody there gets it until then. A topic that no longer covers a removed location can't go out alone.
- It's refused if the topic has a gap or a contradiction for the latest edition's locations and contract types, or would share its title with another topic of that edition.
- It's refused if the topic has been edited since the owner was shown it, even if it was changed back, or if another edition has come out. Nothing else in the draft stops it, and nor does moving the topic.

### Acknowledging and records
- Until someone has acknowledged, they're told so, and offered "I have read my handbook" in place of Mark as read. It clears any flags. From then on, each Mark as read is an acknowledgement too. A repeat with nothing new to acknowledge records nothing and isn't refused, however old its page is.
- "I have read my handbook" isn't offered while a search hides any topic, even one that's flagged as gone.
- It's refused if their text has changed since it was shown. A new heading, a flag's reason and other people's passages don't stop it. Details that are cleared or changed back meanwhile may, until they look again.
- A record has its time in UTC, the edition's number, their location and contract type as that edition names them, their years of service, and every heading and passage.
- An open page follows new editions. If they've changed nothing on it but the edition's number, the record names the edition that it was opened at. Otherwise it names the one that's on the screen.
- A record has its person's name as it was then, and also shows today's if that differs.
- The menu marks Records on someone's own records, and People on anyone else's.
- People shows "Not acknowledged" in place of "Up to date" or "Unread changes" until someone has acknowledged, and the date in UTC of their latest record. Data from before there were records has none, and keeps its flags.

### Mail and reminders
- Publishing mails each person whose own text it changes, or who had no version until then, if that leaves them something to acknowledge. A move or an anniversary sends no mail.
- Reminders go to everyone who is "Not acknowledged" or has "Unread changes", and hasn't had one that day. A mail about an edition doesn't count as one.
- The owner confirms how many reminders will go. If that number has changed meanwhile, none goes, and they're asked to try again.
- A mail that the relay doesn't take is tried again until it does, even if its person has acknowledged meanwhile. Disabling their account drops it, and enabling that again doesn't bring it back.
- Nobody is sent a reminder while an earlier one is waiting for the relay. A late one also counts for the day on which it goes out.
- If mail isn't set up, the Publish screen says that nobody will be told, and reminders are refused. Setting it up later sends nothing about those editions.
