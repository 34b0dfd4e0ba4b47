# Reviews

## 2027-01-09, at c804b11

### Bugs

**1. In a large company with many editions, a draft that deletes a topic can't be published.**
- Input, on the built server: 30 locations, 5 contract types and 150 topics, each with an 800-character passage for the first location and one for everywhere else. Publish edition 1, and have 3,000 people accept and acknowledge it. Publish 109 editions of one topic, each rewording just the first location's passage, so that 2,900 people stay up to date with nothing to press. Delete one topic, and publish a full edition.
- Right answer: edition 111. The draft gives everyone exactly one passage on each topic, and nothing in SPEC.md or NOTES.md limits the topics or the editions.
- What it did: after 10 s it answered 422, "this needs more CPU time than a request's limit of 10000 ms: nothing was saved, so ask for less at once". A second try did the same, and the owner has no way to ask for less. One topic can still go out alone.
- It also failed with 100 topics and 250 editions. With 100 topics and 100 editions it took 4.9 s, and People then took 2.4 s, up from 0.2 s. With 40 topics and 100 editions it took 1 s.

**2. A topic that no edition changed is flagged as "Revised".**
- Input: edition 1 has London and Full-time. Leave says "You have 25 days." under 5 years and "You have 28 days." from 5, and Expenses says "Keep your receipts." Ann, in London since 2022-03-04, acknowledges it on 2027-03-01. The owner adds Oslo and moves her there, then rewords Expenses and publishes just that topic. On March 6 the owner moves her back to London.
- Right answer: Leave says "Changed with your service", as it does if no edition comes out while she's away. NOTES.md says "A change is called a revision only if an edition changed their own text on the day that it came out", and Leave is the same in both editions.
- What it did: her page shows Leave as "Revised", from 25 to 28 days.
- The same happens with no wait, if the owner corrects her start date to 2020-03-04 while moving her back.

### For the owner to decide

NOTES.md or README.md allows each of these. I tried them, and each could hurt someone.
- **A heading can change what a topic means, and nobody is told.** Leave was renamed "Unpaid leave" and published alone. Nobody was flagged or mailed, and Ann stayed "Up to date", on a record with the old heading.
- **Someone who is moved to a new location misses an urgent fix.** They have no handbook at all until a full edition, and get no mail about a topic that goes out alone. If they're moved back it's flagged, but they still get no mail.
- **Removing a location can hold up an urgent fix.** With Berlin and its Leave passage removed, and another topic half written, London's fix couldn't go out either way. The refusal names a gap in Berlin, which the draft no longer has. This is the open question in NOTES.md.
- **Clearing someone's details loses their unread changes.** After the same details were recorded again, Ann had to acknowledge afresh, but wasn't shown what had changed.
- **An invisible character can still flag and mail people.** A left-to-right mark (U+200E) in a passage did both, and the reader saw "\<U+200E>" as the change.

### What else I tried, and found nothing in

- On the built server: a stranger, an employee asking for others' records or the draft, forged versions and record numbers, repeated invitations, odd text in passages, and a kill and restart with ADMIN_EMAIL set to an employee's or an invitee's address.
- A relay that refused 40 of 200 addresses, for good or for the moment. The other 160 had their mail within 2 s.
- In the page: confirming one topic twice, offline, with a lost reply, and with a late request that a writer's edit overtook. Also locations that swap names, and changes that move paragraphs, turn them into bullets or are in Japanese.
- In Chromium: the report's 180 examples for 40 generated topics, against the proved code run natively. Also the menus at 360 and 560 pixels, and printing a 21-page record.

## 2027-01-09, a second review, at 75a5fd4

The code is as it was at c804b11, so the two bugs above are still open. This review looked elsewhere.

### Bugs

**1. A passage in Hebrew or Arabic is shown with its words out of order.**
- Input: publish the passage "יש לקבל אישור מ-HR לפני הזמנת טיסה.", which means "Get approval from HR before booking a flight." Open it as an employee, in Chromium.
- Right answer: it runs from right to left, so its first word is at the right. Passages are plain text in any language, and README.md keeps the joiners that some languages need.
- What it did: it laid the line out from left to right, with the words before "HR" on the left and those after it on the right. So it reads "before booking a flight, HR, get approval from", with the period at its start. My handbook, the anniversary preview and the record all do this.
- On My handbook, the Arabic "يجب الحصول على موافقة HR قبل حجز أي رحلة." did the same. The bullet "- 25 يوماً من الإجازة", which has no Latin letter, had its number at the wrong end. The word-by-word changes of a flagged passage do run from right to left.

**2. The Publish screen says that people's text changes when it doesn't.**
- Input: Ann and Bo acknowledge edition 1, where Expenses says "Keep your receipts." Rename it Receipts, and publish. Delete it, and write it again as Expenses, in the same words. Open Publish as the owner.
- Right answer: "The text changes for 0 of 2 people". By NOTES.md it's the same topic, since it has the title that it had when they last read it.
- What it did: it said "The text changes for 2 of 2 people with a handbook", and named both under Expenses and under Receipts. Publishing then flagged and mailed nobody, and both stayed "Up to date". So the owner expects people to be told, and they aren't.

**3. A topic that's written again under its own title is flagged and mailed, if an accent is encoded differently.**
- Input: publish a topic called "Congés", with its é as an e and U+0301, as text that's pasted from a PDF or a Mac's file name can have it. Delete it, and write it again in the same words, typing "Congés" with U+00E9. Publish.
- Right answer: no flag and no mail. By NOTES.md it's the same topic if it has the title that it was last published with. The app itself counts these as one title: while the first is in the draft, it refuses the second with "There's already a topic called Congés."
- What it did: it mailed both employees. Ann, who was up to date, had "Keep your receipts." flagged both as new and as gone.

### For the owner to decide

NOTES.md allows both of these. I tried them, and each could hurt someone.
- **Nothing tells the owner that mail isn't getting through.** With the relay down, the owner sent Ann a reminder. Three days later she was still "Not acknowledged", but Send reminders said "Nobody is due a reminder. Each person gets at most one a day." People showed no sign that hers was still waiting.
- **A record doesn't say which account made it.** Two employees called Ann Smith, with the same details, got records with nothing on them to tell whose was whose. A record has no email address.

### What else I tried, and found nothing in

- The passage form: unsaved text when another gap is opened, when its passage or topic is deleted, and when its writer is demoted. Also odd years of service, and choosing among 63 locations.
- Two owners editing one person, and demoting each other at once, 100 times. Publishing, acknowledging and Mark as read just after a change reached the open page, and a page left open over an anniversary.
- On the built server: upgrading data from cce706e with unread flags and an open invitation, a kill and restart with 18 MB editions, a data file cut short, and 13 odd email addresses.
- 3,000 employees each waiting for changes as an open page does, while an edition went out and was mailed. Reading and marking as read still took about 10 ms. With 150 topics, 250 editions and a deleted topic, a first acknowledgement took 1.1 s.
- In Chromium: 118 flagged passages, most of them generated, whose marked-up changes all had the whole of the new text. Also the owner's screens with 3,000 people and 480 rewritten passages, where Publish was slowest at 2.7 s, and 11 screens at 360 pixels with long words and links.
- Also there: nine windows at once, someone else signing in from a second tab, the anniversary's date at UTC−11 and UTC+14, and printing a record in dark mode.
