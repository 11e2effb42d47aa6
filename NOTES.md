# Notes

## Open questions
None.

## Rules that must always hold
1. Every meeting has exactly one owner, and names the rule that chose that person.
2. All upcoming meetings with branches of one customer have the same owner, the rightful one.
3. A deputy who covers a meeting never acquires the account.
4. A territory change never alters a time promised to a customer. Only rescheduling that meeting
   does, and it leaves a record that's never erased.
5. Nobody is booked for two meetings at once, or offered while away or outside their hours.
6. A preview changes nothing, and shows just what applying the change would do.
7. Only managers change what decides an account's owner.
8. A meeting whose new owner can't attend stays marked until its owner hosts it or it's rescheduled.
9. An upcoming meeting never shows as booked while its host is away or not working at that time.
10. Changing someone's hours never alters a promised time, or who owns an account.
11. A refused request changes nothing.
12. A booking never adds a new customer past a listed rival unless the meeting records that answer,
    even when two are booked at once.
13. A likeness, a clash, a domain or a ruling never by itself changes an owner or a meeting.
14. A company's preview changes nothing, and shows just what the edit would do.
15. Passing a deal never alters a time promised to a customer.
16. Passing a deal changes no other deal, and no other family's owner or meetings.
17. There's always an admin, and a removed one can do nothing.
18. A repeated write is done only once.

## Other rules
- One server is for one sales team, and every user sees all of its data. Representatives aren't users.
- A manager sets a new user's first password, and can only remove users of a lower role. Someone who
  forgets their password is removed and added again. An admin who does is replaced, under a new name.
- Admins whom a build added before they could be removed count as earlier than the rest. Among themselves,
  they go by what the clock said when each was added.
- Company names and aliases are compared without case, spaces or punctuation, and no company can be
  given another's. If saved data has two that match, the one that's spelled as entered is meant, or
  else the older.
- An invisible name that's already saved may be sent again: in an edit that keeps it, as a prospect or a `like`
  that means that company, or for a territory if any saved plan had it. Otherwise an offer, a preview or a
  `like` refuses one too.
- Lookalikes and a search's first word skip a leading "The". Since they ignore accents, they skip "Thé"
  too.
- In counting the letters beside a dot, a mark is part of its letter, and invisible characters are skipped.
  The first word of www.acme.com is "www".
- For a company that's on record, the saved location, size and domains count, and not those entered.
  A malformed `domain` is refused all the same.
- A domain loses every leading `www.`, however many it has. `domains` and `unrelated_to` keep their
  order and any repeats.
- A company's lookalikes go by its own name and domains, and not by its aliases or its relatives'. Other
  companies are found by their aliases too. So one can be another's rival without the reverse.
- `unrelated_to` may name any company on record, on any booking. For a rival, only the listed id counts,
  and not a relative's.
- A ruling outlasts a link between its two companies, and counts again if they're split. It can be
  withdrawn meanwhile, but not made again.
- A location's code is checked for its form only. A country covers its regions.
- Only `PUT /territories` and `PATCH /companies/:id` refuse a query parameter that they don't know. Other
  routes ignore one, including the two previews.
- A company's fingerprint is outdated by any other edit of that company, or by a difference in the
  meetings that would move or need rescheduling.
- Nothing is offered or booked before there's a territory plan.
- Meetings start on a quarter-hour, and last a multiple of 15 minutes, up to 8 hours. Rescheduling
  keeps the length.
- The wait counts from the offer's `from`, in days of 24 hours. An offer looks 366 days ahead of
  `from`, which has to be within ten years.
- A deputy is only offered for times before the owner's next free one, and their own deputy never is.
  The owner's free times can always be booked.
- A shift that doesn't end after its start runs into the next day.
- An absence that runs outside the years 0 to 9999 in UTC is shown as ending at that limit.
- New hours or a new time zone are never refused for the sake of existing meetings. Only the host's
  hours count for a meeting, and working time is what it is for booking.
- A new deputy leaves existing meetings as they are.
- Opening, passing or closing a deal, whether or not it holds the account, and editing a company, hand
  meetings over as a territory change does. An edit that sends `domains` and changes nothing else hands
  none over, not even one that's waiting. Nor does passing a deal to the person who has it.
- A handover takes meetings in the order of booking. Each passes to its new owner if it can, along
  with any that have to make room for it, so two people can swap meetings at the same hour.
- A meeting that waits for its new owner is tried again at each later handover of its family. It can
  also be rescheduled to its own time, once the owner is free then.
- While a family has an open deal, a new one has to be for its owner, but an open one can be passed to
  someone else. A closed deal holds nothing.
- A deal can be passed to a deputy who covered the customer if it wins them nothing: if it doesn't hold
  the account, or they'd own that without it, by territory or by a deal that they had before the meeting.
- A meeting is past from the moment that it starts.
- A meeting no longer counts as a deputy's cover once it's canceled or its owner hosts it.
- Representatives, companies, deals and meetings are never deleted. When a representative leaves, first
  pass each of their open deals to a colleague, including those that don't hold an account yet. If that's
  refused because the colleague covered the customer, choose another. Then take them out of the plan and
  out of anyone's `deputy`, and record an absence, which marks the meetings that they were to cover.
- The quotas are 10,000 upcoming meetings, 100,000 companies, 5,000 representatives, 1,000 absences
  for each, 50 reschedulings of a meeting, and 64 KiB for a request. A plan has to fit in 64 KiB when it's
  written without needless spaces or defaults, but the request that carries it may take 192 KiB.

### Decided by the owner
- An open deal anywhere in the company's family wins, and the oldest if there are several. Otherwise
  the territory of the family's top company does, by that company's own location and size. Otherwise
  the plan's fallback representative does.
- A wait is too long if it's more than 7 days, unless a manager sets another number for that
  representative.
- A deputy never comes to own an account by covering it, or by a deal that's opened after the covered
  meeting was first booked. So opening a deal, closing an older one, or changing a company's parent is
  refused if such a deal would then win them the covered company. The manager has to close the
  deputy's deal first. A manager can still give them the territory, or merge the customer with a
  family that's theirs by territory or by a deal that's older than the meeting. And once a covered
  branch is split off, the deputy may have a deal with the rest of its old family.
- Nor can a deputy win a customer that they covered by a deal that's passed to them afterward, even if the
  deal is older than the covered meeting. For rule 3 alone, a passed deal counts as opened when it was last passed.
- If a new owner can't make the promised time, the meeting keeps its time and the person who was to
  attend, and is marked as needing rescheduling until someone agrees a new time with the customer.
- A new branch is recognized by the `parent` that the assistant gives. Similar names are suggested,
  but never linked by themselves. A branch that's booked without a parent is its own customer until a
  manager links it, which hands its meetings over.
- If the clock was fast during a handover, a meeting that only looked past keeps its old owner, which
  is the one exception to rule 2. No job mends that. The operator saves the plan again.
- Assistants are trusted not to fill the store. By booking and canceling, one could use up the quota
  of companies for good, and canceled meetings have no quota.
- A manager may add another manager, whose account outlasts theirs. So check the list of users when a
  manager leaves.
- Shifts aren't joined. A quarter-hour is working time only if one shift covers all of it.
- A write that's repeated with the same `Idempotency-Key` gets its first reply. That may say `booked`
  though the host's hours or absences have changed since, which rule 9 doesn't cover. The exceptions:
  - `POST /users` gets 409 `already_done`. So does a write whose reply wasn't kept, because it was over 2,000
    bytes while memory was half full, or over 1 MiB on an older build.
  - `POST /password` and `POST /logout` get 401, as does any write whose token has ended. Sent with a new
    token, the first gets 403 for its old password, and the second ends that token too.
  - `POST /login` ignores the key, and gives a new token.
  - A write that was refused, that's over a day old, or that another user sent is a new request.
- A new name or alias gives the family's waiting meetings another try, which rule 13 doesn't cover.
- On the questions in REVIEWS.md's two reviews of 2027-01-08, the behavior that they describe stays, except
  for dots in names, the clashes of a family's top company, and removing an admin.
