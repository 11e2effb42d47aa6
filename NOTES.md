# Notes

## Open questions
None.

## Rules that must always hold
1. Every meeting has exactly one owner, and names the rule that chose that person.
2. All upcoming meetings with branches of one customer have the same owner, the rightful one. The
   one exception is a meeting that a fast clock hid from a handover, until the operator saves the
   plan again.
3. A deputy who covers a meeting never acquires the account.
4. Only rescheduling a meeting alters the time that was promised to its customer, and it leaves a
   record that's never erased. A change of territories, companies, deals or hours never does.
5. Nobody is booked for two meetings at once, or offered while away or outside their hours.
6. A preview, of a plan or of a company's edit, changes nothing, and shows just what the change
   would do.
7. Only managers change what decides an account's owner.
8. A meeting whose new owner can't attend stays marked until its owner hosts it or it's rescheduled.
9. An upcoming meeting never shows as booked while its host is away or not working at that time,
   except in the kept reply to a repeated write.
10. Changing someone's hours never alters who owns an account.
11. A refused request changes nothing.
12. A booking never adds a new customer past a listed rival unless the meeting records that answer,
    even when two are booked at once.
13. A likeness, a clash, a domain or a ruling never by itself changes an owner or a meeting.
14. Passing a deal changes no other deal, and no other family's owner or meetings.
15. There's always an admin, and a removed one can do nothing.
16. A repeated write is done only once.

## Other rules
### Users
- One server is for one sales team, and every user sees all of its data. Representatives aren't
  users.
- A manager sets a new user's first password, and can only remove users of a lower role. They may
  add another manager, whose account outlasts theirs, so check the list of users when a manager
  leaves.
- Someone who forgets their password is removed and added again, with a new id. An admin who does is
  replaced.
- A removed user's name isn't kept, so their bookings and reschedulings have an id that no route can
  look up.
- Admins whom a build added before they could be removed count as earlier than the rest. Among
  themselves, they go by what the clock said when each was added.

### Companies
- Names and aliases are compared without case, spaces, punctuation or symbols, so "C# Experts" is
  "C++ Experts". If saved data has two that match, the one that's spelled as entered is meant, or
  else the older.
- A prospect whose name is on record is that company, without a warning. Its saved location, size
  and domains count, and those entered aren't kept. A malformed `domain` is refused all the same.
- A location's code is checked for its form only. A country covers its regions.
- A domain loses every leading `www.`, however many it has. `domains` and `unrelated_to` keep their
  order and any repeats.

### Lookalikes and rivals
- A company's lookalikes go by its own name and domains, and not by its aliases or its relatives'.
  Other companies are found by their aliases too. So one can be another's rival without the reverse.
- Lookalikes and a search's first word skip a leading "The". Since they ignore accents, they skip
  "Thé" too.
- In counting the letters beside a dot, a mark is part of its letter, and invisible characters are
  skipped. The first word of www.acme.com is "www".
- `unrelated_to` may name any company on record, on any booking. For a rival, only the listed id
  counts, and not a relative's.
- A ruling outlasts a link between its two companies, and counts again if they're split. It can be
  withdrawn meanwhile, but not made again.

### Times
- Nothing is offered or booked before there's a territory plan.
- Meetings start on a quarter-hour, and last a multiple of 15 minutes, up to 8 hours. A meeting is
  past from the moment that it starts.
- The wait counts from the offer's `from`, in days of 24 hours. An offer looks 366 days ahead of
  `from`, which has to be within ten years.
- A deputy is only offered for times before the owner's next free one, and their own deputy never
  is. The owner's free times can always be booked.
- A shift that doesn't end after its start runs into the next day. Shifts aren't joined, so a
  quarter-hour is working time only if one shift covers all of it, both for booking and for a
  meeting's status.
- New hours or a new time zone are never refused for the sake of existing meetings, and a new deputy
  takes none of them over.
- An absence that runs outside the years 0 to 9999 in UTC is shown as ending at that limit.

### Handovers
- A handover takes meetings in the order of booking. Each passes to its new owner if it can, along
  with any that have to make room for it, so two people can swap meetings at the same hour.
- A meeting that waits for its new owner is tried again at each later handover of its family. It can
  also be rescheduled to its own time, once the owner is free then.
- Opening, passing or closing a deal brings a handover even if the deal doesn't hold the account.
  The reply doesn't show which meetings changed hosts.
- Any edit of a company brings one too, even of a name or an alias, which rule 13 doesn't cover. The
  exception is an edit that sends `domains` and changes nothing else. It hands over no meeting, not
  even one that's waiting.
- A company's fingerprint is outdated by any other change to that company, or by a difference in the
  meetings that would move or need rescheduling.

### Deals and deputies
- While a family has an open deal, a new one has to be for its owner.
- For rule 3, a deputy can't win a covered company by a deal that they got after the meeting was
  first booked. A deal counts from when it was last passed, even if it's older than the meeting or
  was theirs before. They may have such a deal while it doesn't hold the account, or if they'd own
  that anyway, by territory or by a deal that they had before the meeting. A manager can still give
  them the territory, or merge the customer with a family that's theirs in one of those two ways.
  Once a covered branch is split off, they may have a deal with the rest of its old family.

### Requests and quotas
- An invisible name that's already saved may be sent again: in an edit that keeps it, as a prospect
  or a `like` that means that company, or for a territory if any saved plan had it. Otherwise an
  offer, a preview or a `like` refuses one too.
- Every route but the two that take a fingerprint ignores a query parameter that it doesn't know.
  That includes the previews, and a list's mistyped filter.
- The quotas are 10,000 upcoming meetings, 100,000 companies, 5,000 representatives, 1,000 absences
  for each, 50 reschedulings of a meeting, and 64 KiB for a request. A plan has to fit in 64 KiB
  when it's written without needless spaces or defaults, but the request that carries it may take
  192 KiB.
- Assistants are trusted not to fill the store. By booking and canceling, one could use up the quota
  of companies for good, and canceled meetings have no quota.
