# Reviews

## 2027-01-09, at c804b11

### Bugs

**1. In a large company with many editions, a draft that deletes a topic can't be published.**
- Input, on the built server: 30 locations, 5 contract types and 150 topics, each with an 800-character passage for the first location and one for everywhere else. Publish edition 1, and have 3,000 people accept and acknowledge it. Publish 109 editions of one topic, each rewording just the first location's passage, so that 2,900 people stay up to date with nothing to press. Delete one topic, and publish a full edition.
- Right answer: edition 111. The draft gives everyone exactly one passage on each topic, and nothing in SPEC.md or NOTES.md limits the topics or the editions.
- What it did: after 10 s it answered 422, "this needs more CPU time than a request's limit of 10000 ms: nothing was saved, so ask for less at once". A second try did the same, and the owner has no way to ask for less. One topic can still go out alone.
- It also failed with 100 topics and 250 editions. With 100 topics and 100 editions it took 4.9 s, and People then took 2.4 s, up from 0.2 s. With 40 topics and 100 editions it took 1 s.

**2. A topic that no edition changed is flagged as "Revised".**
- Input: edition 1 has London and Full-time. Leave says "You have 25 days." under 5 years and "You have 28 days." from 5, and Expenses says "Keep your receipts." Ann, in London since 2022-03-04, acknowledges it on 2027-03-01. The owner adds Oslo and moves her there, then rewords Expenses and publishes just that topic. On March 6 the owner moves her back to London.
- Right answer: Leave says "Changed with your service", as it does if no edition comes out while she's away. NOTES.md says "A change is called a revision only if an edition changed their own text on the day that it came out", and Leave is the same in both editions.
- What it did: her page shows Leave as "Revised", from 25 to 28 days.
- The same happens with no wait, if the owner corrects her start date to 2020-03-04 while moving her back.

### For the owner to decide

NOTES.md or README.md allows each of these. I tried them, and each could hurt someone.
- **A heading can change what a topic means, and nobody is told.** Leave was renamed "Unpaid leave" and published alone. Nobody was flagged or mailed, and Ann stayed "Up to date", on a record with the old heading.
- **Someone who is moved to a new location misses an urgent fix.** They have no handbook at all until a full edition, and get no mail about a topic that goes out alone. If they're moved back it's flagged, but they still get no mail.
- **Removing a location can hold up an urgent fix.** With Berlin and its Leave passage removed, and another topic half written, London's fix couldn't go out either way. The refusal names a gap in Berlin, which the draft no longer has. This is the open question in NOTES.md.
- **Clearing someone's details loses their unread changes.** After the same details were recorded again, Ann had to acknowledge afresh, but wasn't shown what had changed.
- **An invisible character can still flag and mail people.** A left-to-right mark (U+200E) in a passage did both, and the reader saw "\<U+200E>" as the change.

### What else I tried, and found nothing in

- On the built server: a stranger, an employee asking for others' records or the draft, forged versions and record numbers, repeated invitations, odd text in passages, and a kill and restart with ADMIN_EMAIL set to an employee's or an invitee's address.
- A relay that refused 40 of 200 addresses, for good or for the moment. The other 160 had their mail within 2 s.
- In the page: confirming one topic twice, offline, with a lost reply, and with a late request that a writer's edit overtook. Also locations that swap names, and changes that move paragraphs, turn them into bullets or are in Japanese.
- In Chromium: the report's 180 examples for 40 generated topics, against the proved code run natively. Also the menus at 360 and 560 pixels, and printing a 21-page record.
