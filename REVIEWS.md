# Reviews

## 2027-01-08, after passing a deal was added (0441ff7)
One small bug. No wrong owner, altered time, double booking or panic was found.

### Bug: some repeated writes don't get their first reply
- **Input:** with 2,700 upcoming meetings, send what `GET /territories` returns to `PUT /territories`, twice,
  with one `Idempotency-Key`. Or, on a new server, send one `POST /users` twice with one key.
- **Right answer:** the first reply again, which is 200 with the report, or 201 with the user. README.md
  promises that of any write, and NOTES.md has it as the owner's decision. The quota is 10,000 meetings.
- **What it did:** both repeats got 409 `already_done`, which neither file mentions. Each write was done just
  once. But a manager whose first reply was lost sees an error for a plan that's in force, and can't get the
  report of which meetings moved. With 2,600 meetings, whose report is just under 1 MiB, the repeat was right.

### For the owner to decide
Ann has DE, Bo has FR, and Cy is Ann's deputy. None of these breaks a written rule.
1. **Should "Salesforce.com" look like "Salesforce"?** With the first booked with Ann, the second (FR) was booked
   with Bo for the same time, with no lookalike, rival or clash. `like=Salesforce` misses the first, too. The
   same goes for "Amazon.com, Inc." and "Amazon France", and for names without spaces, such as トヨタ自動車 and
   トヨタ自動車九州. No domains were given. README.md names other limits of matching, but not these.
2. **Should an upcoming cover still count after the meeting changes hands?** Cy is booked to cover Acme, so
   passing Ann's deal to Cy gets 409 `deputy_cannot_own`. Passing it to Bo, who's free then, and on to Cy
   succeeds. Cy then owns Acme and hosts that same meeting. Canceling, passing and booking again works too.
3. **May a deputy get their own deal back?** Cy's deal with Acme is passed to Ann, and Cy then covers one
   meeting for her. Passing it back gets 409 `deputy_cannot_own`. This bears on the open question in NOTES.md.
4. **Should passing a deal that doesn't hold the account change a meeting?** Acme's meeting waited for its new
   owner, who later became free. Passing the family's newer deal to a third person then changed the meeting's
   host, as NOTES.md says. The reply doesn't show that, so nobody is prompted to tell either host.
5. **Should lists refuse a mistyped filter?** `GET /meetings?ownr=ann` lists everyone's meetings.

### What was tried, on the built server
- 60 random histories of bookings, deals, passes, links, plans, reschedulings and cancellations, with owners,
  promised times, overlaps and refusals checked after each step. Each ended with 8 callers at once, a kill and
  a restart.
- Odd names, sizes, times, shifts, time zones, cursors and bodies. Removed users, and managers removing managers.
- 10,000 eight-hour meetings whose hosts have 1,000 absences each: a change of plan took 2 to 4 s. With a plan
  of 12,900 locations it took 9.7 s, against that route's 10 s of CPU. A family of 99,000: each call took under 1 s.
- A second server on the same data is refused, and so is a journal that's cut short after a clean stop. One
  that's cut short after a kill opens without the missing writes, and the store only logs its torn last line.
