# Notes

## Open questions
SPEC.md is a brief, so these were decided without the owner.

- **Which wins, a deal, a parent or a territory?** An open deal anywhere in the company's family
  wins, and the oldest if there are several. Otherwise the territory of the family's top company
  does, by that company's own location and size. Otherwise the plan's fallback representative does.
- **How long a wait is too long?** More than 7 days, unless a manager sets another number for that
  representative.
- **May a deputy ever own an account that they covered?** Not by covering, and not by a deal that's
  opened afterward. A manager can still give them the territory, or merge the customer into a
  family that's theirs.
- **Who attends when a new owner can't make the promised time?** The meeting keeps its time and the
  person who was to attend, and is marked as needing rescheduling until someone agrees a new time
  with the customer.

## Rules that must always hold
1. Every meeting has exactly one owner, and names the rule that chose that person.
2. All upcoming meetings with branches of one customer have the same owner, the rightful one.
3. A deputy who covers a meeting never acquires the account.
4. A territory change never alters a time promised to a customer. Only rescheduling that meeting
   does, and it leaves a record.
5. Nobody is booked for two meetings at once, or offered while away or outside their hours.
6. A preview changes nothing, and shows just what applying the change would do.
7. Only managers change what decides an account's owner.
