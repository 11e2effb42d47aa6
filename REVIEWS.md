# Reviews

## 2027-01-08, after passing a deal was added (0441ff7)
One small bug. No wrong owner, altered time, double booking or panic was found.

### Bug: some repeated writes don't get their first reply
- **Input:** with 2,700 upcoming meetings, send what `GET /territories` returns to `PUT /territories`, twice,
  with one `Idempotency-Key`. Or, on a new server, send one `POST /users` twice with one key.
- **Right answer:** the first reply again, which is 200 with the report, or 201 with the user. README.md
  promises that of any write, and NOTES.md has it as the owner's decision. The quota is 10,000 meetings.
- **What it did:** both repeats got 409 `already_done`, which neither file mentions. Each write was done just
  once. But a manager whose first reply was lost sees an error for a plan that's in force, and can't get the
  report of which meetings moved. With 2,600 meetings, whose report is just under 1 MiB, the repeat was right.

### For the owner to decide
Ann has DE, Bo has FR, and Cy is Ann's deputy. None of these breaks a written rule.
1. **Should "Salesforce.com" look like "Salesforce"?** With the first booked with Ann, the second (FR) was booked
   with Bo for the same time, with no lookalike, rival or clash. `like=Salesforce` misses the first, too. The
   same goes for "Amazon.com, Inc." and "Amazon France", and for names without spaces, such as トヨタ自動車 and
   トヨタ自動車九州. No domains were given. README.md names other limits of matching, but not these.
2. **Should an upcoming cover still count after the meeting changes hands?** Cy is booked to cover Acme, so
   passing Ann's deal to Cy gets 409 `deputy_cannot_own`. Passing it to Bo, who's free then, and on to Cy
   succeeds. Cy then owns Acme and hosts that same meeting. Canceling, passing and booking again works too.
3. **May a deputy get their own deal back?** Cy's deal with Acme is passed to Ann, and Cy then covers one
   meeting for her. Passing it back gets 409 `deputy_cannot_own`. This bears on the open question in NOTES.md.
4. **Should passing a deal that doesn't hold the account change a meeting?** Acme's meeting waited for its new
   owner, who later became free. Passing the family's newer deal to a third person then changed the meeting's
   host, as NOTES.md says. The reply doesn't show that, so nobody is prompted to tell either host.
5. **Should lists refuse a mistyped filter?** `GET /meetings?ownr=ann` lists everyone's meetings.

### What was tried, on the built server
- 60 random histories of bookings, deals, passes, links, plans, reschedulings and cancellations, with owners,
  promised times, overlaps and refusals checked after each step. Each ended with 8 callers at once, a kill and
  a restart.
- Odd names, sizes, times, shifts, time zones, cursors and bodies. Removed users, and managers removing managers.
- 10,000 eight-hour meetings whose hosts have 1,000 absences each: a change of plan took 2 to 4 s. With a plan
  of 12,900 locations it took 9.7 s, against that route's 10 s of CPU. A family of 99,000: each call took under 1 s.
- A second server on the same data is refused, and so is a journal that's cut short after a clean stop. One
  that's cut short after a kill opens without the missing writes, and the store only logs its torn last line.

## 2027-01-08, a second look at the same code (b3fc89e)
One more small bug. No wrong owner, altered time, double booking or panic was found.

### Bug: a large plan can't be saved again as it's returned
- **Input:** `PUT /territories` with 900 territories, from `{"name":"Territory 0","rep":"ann","locations":["US-0"]}`
  up to 899, and the fallback `di`. That's 53,813 bytes, and gets 200. Then send what `GET /territories` returns
  to `PUT /territories`.
- **Right answer:** 200 with a report. README.md tells the operator to do just that after a fast clock, and
  NOTES.md relies on it to mend the meetings that kept their old owner.
- **What it did:** `GET` returned 70,013 bytes, and the `PUT` got 413 `too_large`, as did a preview. It starts at
  843 such territories. Nothing is lost, and the body that was first sent still fits.

### For the owner to decide
Ann has DE and Bo has FR. None of these breaks a written rule.
1. **Should clashes go by a whole family's names?** Zenith is a branch of Acme (DE), and Lumen of "Acme France"
   (FR). An offer for Acme lists Acme France as a rival. But Zenith was booked with Ann and Lumen with Bo for the
   same hour, with no rival on either offer and no clash. That's the harm in SPEC.md, through a gap in NOTES.md.
2. **Should a known name with another country and another domain be questioned?** Delta (DE, delta.de) is on
   record. Delta (FR, delta-air.fr) was offered and booked as that company, with Ann, and what was entered is
   kept nowhere. The only sign is the offer's `company`. "C# Experts" is also taken for "C++ Experts".
3. **Should a removed user's name be kept?** A forgotten password is mended by removing the user and adding them
   again, under a new id. Their reschedulings then name an id that no route can turn into a name, though
   README.md says that the record of who changed a time is never erased.
4. **How does an admin lose access?** Starting with a new `ADMIN_NAME` adds a second admin, who gets 403 on
   removing the first. The first can't remove themselves either. So an admin who leaves without handing over
   their password keeps every right.
5. **Should a common first word make rivals?** Thirty customers named "University of …", with three owners, were
   all clashes, and it took 300 rulings to clear the list. A real clash would be hard to see among them.
6. **Should a renamed company keep its old name as an alias?** Facebook (DE) was booked with Ann, and renamed Meta.
   "Facebook France" was then booked with Bo, without a domain, and there was no rival or clash.

### What was tried, on the built server
- Upgrading data from the first finished build and from the one before passing, each after a kill. All of it was
  kept, searches and the rule on deputies worked on it, and the old builds then refused it.
- Lookalikes, rivals and clashes against a separate model, in 25 random sets of 200 companies with aliases,
  domains, deals, links and up to 2,000 rulings. They all agreed.
- Offers in 598 time zones against Python's, across clock changes in 2027 and 2036. 585 agreed. The rest are in
  Canada, Cuba, Morocco and Western Sahara. The server's zone data is newer (2026f against 2025b), which is the
  likely reason, but that couldn't be confirmed here.
- The quotas of companies, representatives, upcoming meetings and reschedulings. Among 100,000 companies, listing
  10,000 clashes took 0.5 s. Handing over 10,000 meetings with 50 reschedulings each took 2.7 s, and a kill
  during it left none of it done.
- Meetings that start between a preview and its use, or between two pages. Odd spellings of `?fingerprint=`. A
  company's fingerprint is accepted again once another edit is undone, which does no harm.
- One `Idempotency-Key` from 8 callers at once, from two users, on another body and after a kill. A repeated
  `POST /password` gets 401 and not its first reply, which belongs with the bug in the review above.
- A journal that can't grow gave 507, and kept just the accepted bookings. With the data folder swapped for a copy
  while in use, one write got 201 and went to the old folder, and later ones got 503. A link to the folder works.
