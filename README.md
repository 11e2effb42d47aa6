# Whose Prospect Is It

This HTTP service books sales meetings with the rightful representative, so that two salespeople
don't end up meeting branches of the same customer.

An assistant enters a prospect's company, location and size. The service decides who owns that
customer, and offers the owner's free times, or a deputy's when the wait is too long. It also points
out similar companies that have another owner. Before managers change a territory or a company, they
can see which meetings would stay, move or need rescheduling. No such change alters a time that a
customer was promised.

## Book a first meeting
Build the service and start it, with a name and a password for its first admin:

    stet build
    ADMIN_NAME=boss ADMIN_PASSWORD='a long password' tmp/main

Then run this in another shell. It signs in, adds Ann and Bo, and gives Ann a territory.

```sh
TOKEN=$(curl -s 127.0.0.1:8080/login --json '{"name": "boss", "password": "a long password"}' |
  sed 's/.*"token":"\([^"]*\)".*/\1/')
api() { curl -s -w '\n' -H "Authorization: Bearer $TOKEN" -X "$1" "127.0.0.1:8080$2" --json "$3"; }

HOURS='[{"days": ["mon", "tue", "wed", "thu", "fri"], "start": "09:00", "end": "17:00"}]'
api PUT /reps/bo '{"name": "Bo", "time_zone": "Europe/Paris", "hours": '"$HOURS"'}'
api PUT /reps/ann '{"name": "Ann", "time_zone": "Europe/Berlin", "hours": '"$HOURS"', "deputy": "bo"}'
api PUT /territories '{"territories": [{"name": "DACH", "rep": "ann", "locations": ["DE", "AT", "CH"]}], "fallback": "bo"}'

# Ask whose prospect it is, and book the first time on offer.
ACME='{"company": "Acme", "location": "DE", "employees": 250}'
OFFER=$(api POST /offers '{"prospect": '"$ACME"', "limit": 3}'); echo "$OFFER"
START=$(echo "$OFFER" | sed 's/.*"times":\["\([^"]*\)".*/\1/')
api POST /meetings '{"prospect": '"$ACME"', "contact": "Kim Lee", "host": "ann", "start": "'"$START"'"}'

# See what would happen if Bo took everything.
api POST /territories/preview '{"territories": [], "fallback": "bo"}'
```

It prints six replies. The first three confirm the setup, and this is what to look for in the
others:

- In the offer, `ownership` names `ann` and her territory `DACH`, and `offer.times` has her next
  three free times.
- The meeting has the `status` `booked` and the `host` `ann`, and starts at the first of those
  times.
- The preview lists that meeting under `move`, at the same time. Its `after` names `bo` and the rule
  `fallback`. A preview saves nothing, so the meeting is still Ann's.

## The routes
Bodies are JSON, and `?` marks an optional field, with any default in parentheses. Times are in RFC
3339, and a location is an ISO 3166 code such as `DE` or `US-CA`. A list takes `limit` (50, and at
most 200) and `cursor`, and returns `items` and the `next` cursor. An error is
`{"error": code, "message": text}`, with a `field` if one is to blame.

| For anyone | What it does | What it takes |
|-|-|-|
| `POST /login` | Returns the bearer `token` that the other routes need | `name`, `password` |
| `GET /healthz` | Shows that the service is up | |

| For any user | What it does | What it takes |
|-|-|-|
| `POST /offers` | Finds the owner and the times on offer, and saves nothing | `prospect`, `minutes?` (30), `from?` (now), `limit?` (50) |
| `POST /meetings` | Books a meeting | the offer's `prospect`, `minutes?` and `from?`, with `host`, `start`, `contact` and `unrelated_to?` |
| `GET /meetings` | Lists meetings, earliest first | `from?` (now), `owner?`, `host?`, `status?` |
| `GET /meetings/:id` | Shows a meeting | |
| `GET /meetings/:id/offer` | Offers new times for it | `from?`, `limit?` |
| `POST /meetings/:id/reschedule` | Gives it one of those times | `host`, `start`, and the offer's `from?` |
| `POST /meetings/:id/cancel` | Cancels it | |
| `POST /reps/:rep/absences` | Records an absence | `start`, `end` |
| `GET /reps/:rep/absences`, `DELETE /reps/:rep/absences/:id` | List absences, or remove one | |
| `GET /companies` | Lists or searches the companies | `like?`, which is a name |
| `GET /companies/:id` | Shows a company with its family, owner and rulings | |
| `GET /clashes` | Lists the customers that may have two owners | |
| `GET /reps`, `GET /territories`, `GET /deals` | Show what managers have set up | |
| `POST /password` | Changes your password | `old_password`, `new_password` |
| `POST /logout` | Ends your token | |

| For managers and admins | What it does | What it takes |
|-|-|-|
| `PUT /reps/:id` | Adds or replaces a representative | `name`, `time_zone`, `hours`, `deputy?`, `max_wait_days?` (7) |
| `PUT /territories` | Replaces the territory plan, and reports on the meetings | `fallback`, and `territories` in order of priority. Each has `name`, `rep`, `locations?` (everywhere), `min_employees?` and `max_employees?` |
| `POST /territories/preview` | Shows what that would do | the same |
| `POST /companies` | Records a company | `name`, `location`, `employees`, `parent?`, `aliases?`, `domains?` |
| `PATCH /companies/:id` | Edits it, or links it to a parent | any of those fields |
| `POST /companies/:id/preview` | Shows what that would do | the same |
| `PUT /companies/:id/unrelated/:other` | Rules two companies unrelated, and `DELETE` withdraws that | |
| `POST /deals` | Opens a deal | `company`, `title`, `rep?` (the account's owner) |
| `POST /deals/:id/pass` | Gives an open deal to someone else, and returns it | `rep` |
| `POST /deals/:id/close` | Closes it | |
| `POST /users` | Adds a user | `name`, `password`, `role` (`assistant` or `manager`) |
| `GET /users`, `DELETE /users/:id` | List users, or remove one | |

A name, an alias, a title or a contact gets 400 if it has only spaces and invisible characters,
which are those that Unicode calls default ignorable. One that an older build saved still works.

The next sections explain the everyday work, and NOTES.md has the finer rules and the quotas.

## Booking
### Who owns a customer
A company's **family** is its top company and all of that one's branches, at any depth. A family is
one **account**, whose owner comes from the first of these rules that applies. Every offer and
meeting names that rule.

| `rule.kind` | The owner is |
|-|-|
| `open_deal` | whoever has the oldest open deal with any company in the family. That deal holds the account |
| `territory` | the representative of the first territory that covers the top company's own location and size |
| `parent_territory` | the same, when the prospect is a branch of that company |
| `fallback` | the plan's representative for everything else |

A `prospect` has `company` (its name), `location`, `employees`, `domain?` and `parent?` (a company's
id). A new company is saved with its first booking. Without a `parent`, it's a customer of its own
until a manager links it to one.

### Who attends
A meeting has an owner in its `ownership`, and a `host` who attends. The owner's **deputy** is
offered as the host when the owner can't meet within their `max_wait_days` and the deputy can meet
sooner. The deputy then covers the meeting, and the account stays with its owner.

A meeting's `status` is `booked`, `needs_rescheduling`, `past` or `canceled`. It needs rescheduling
for as long as its host is away, or it isn't wholly within their present hours in their present time
zone. It also does if its account has a new owner who can't make the promised time. In every case,
the time stands until someone agrees a new one with the customer and reschedules the meeting.

### Companies that may be related
An offer lists up to ten **lookalikes**, which are companies in other families that share a domain
with the prospect, or whose names begin the same way. Those with the domain come first, oldest
first, and then those whose names begin most alike. The service never links them itself. If one is
the prospect's parent, ask again with that id as `parent`.

A **rival** is any lookalike, even beyond the ten shown, that has a different owner, unless their
families are ruled unrelated. An offer's `rivals` are the first ten in the order of `lookalikes`,
counting only the first from each family. Each has `id`, `name` and `owner`.

To book a new company without a parent, give the id of each of those rivals in `unrelated_to`. That
takes up to ten ids, and the meeting keeps and shows them. If it lacks one that an offer would list
at that moment, an otherwise valid booking gets 409 `possible_relative`, with the first such rival's
name, id and owner in the message. Other bookings, and reschedulings, are never refused for this.

## Managing accounts
### Changing who owns a customer
Saving the territory plan, editing a company, and opening, passing or closing a deal can each give
an account a new owner. So each comes with a **handover**, which gives the upcoming meetings their
rightful owner and rule. The new owner becomes a meeting's host if they're free at its time. If not,
it keeps its time and its host, and is marked as needing rescheduling. Its `host_role` is then
`former_owner` or `former_deputy`, in place of `owner` or `deputy`.

To see a handover beforehand, send the plan or the edit to its **preview** route. That refuses what
the change would refuse, or else returns a report that sorts the upcoming meetings into `stay`,
`move` and `needs_rescheduling`. For a company, it has the meetings of the family as it is and as it
would be.

The report also has a **fingerprint**, which is a code that stands for that change and its effects.
Add it to `PUT /territories` or `PATCH /companies/:id` as `?fingerprint=`, and the change gets 409
`preview_outdated` if it would no longer do what you saw. So that a typing mistake can't skip this
check, any other query parameter on those two routes gets 400 `unknown_name`.

### Passing a deal
A passed deal keeps its id, company, title, `opened_at` and place among its family's open deals. If
it holds the account, the account and its upcoming meetings go with it. The family's other deals
stay where they are. An unknown deal gets 404, then a missing or unknown `rep` gets 400, and then a
closed deal gets 409 `closed`. Passing a deal to the person who has it changes nothing.

Opening, passing or closing a deal, or changing a company's parent, gets 409 `deputy_cannot_own` if
a deputy would then win a company that they covered, by a deal that was opened for them or passed to
them after that meeting was booked. The message gives the deputy's id and that company's name. If
the deal is already open, it also gives the id and title of that deal, which has to be closed or go
to someone else.

### When a representative leaves
Representatives are never deleted. First pass each of the leaver's open deals to a colleague,
including those that don't hold an account yet. If that's refused because the colleague covered the
customer, choose another. Then take the leaver out of the plan and out of anyone's `deputy`. Last,
record an absence for them, which marks the meetings that they were to cover.

### Clearing a clash
A **clash** is a company that has an upcoming meeting and a rival. For a family's top company, a
meeting with any company in the family counts. Any other company needs a meeting of its own.
`GET /clashes` lists each once, as it is now, oldest company first, with `id`, `name`, `owner` and
`rivals`. A booking's `unrelated_to` doesn't clear a clash. A manager does, by linking the companies
or by ruling them unrelated.

Two families are unrelated for as long as such a **ruling** names a member of each. The order of its
two ids doesn't matter, and making or withdrawing it returns 204, even if there's nothing to change.
An unknown id gets 404, and ruling on two of one family gets 409 `same_family`. A ruling hides no
lookalike, and never prevents a link. `GET /companies/:id` lists the other companies in that one's
own rulings as `unrelated`, oldest first.

## How names and domains are matched
`GET /companies?like=` finds the companies with a name or an alias that has the same first word as
the given name, or that's the same name as a whole.

There and in lookalikes, spaces, hyphens and most other punctuation separate **words**. A dot does
so only if it has at least two letters or digits directly on each side. So Salesforce finds
Salesforce.com, but E.ON is one word. A name without spaces, such as トヨタ自動車九州, is one word too, so
トヨタ自動車 doesn't find it. A common first word counts like any other, so all names that begin with
"University" look alike. Words don't decide which names mean the same company: Salesforcecom is
Salesforce.com.

**Accents** are ignored in lookalikes and in `like`, but still tell companies apart. So Nestle is a
new company, with Nestlé suggested. An accent is a mark that Unicode can split from a Latin letter,
and nothing else is guessed at: o doesn't find ø, and Mueller doesn't find Müller.

A renamed company doesn't keep its old name. Add that to its `aliases` if it should still be
found by it.

A company has up to 50 **domains**, and companies may share one. A prospect's `domain` counts, and
is saved, only if its company is new. A domain is lowercased and loses any leading `www.`. It must
then be two or more labels of ASCII letters, digits and hyphens, joined by dots, in at most 253
characters, or the request gets 400. gmail.com, outlook.com, hotmail.com and yahoo.com can be saved,
but never match. Nor does eu.acme.com match acme.com.

## Repeating a write safely
If a reply may get lost, send the write with an `Idempotency-Key` header. When the same user repeats
it with that key within a day, it's done only once and gets its first reply again, with any `status`
as it was then. That holds after a restart too, and for the whole report on a change of plan.
Another request under a used key gets 409 `key_reused`. These are the exceptions:

| A repeat of | Gets |
|-|-|
| `POST /users` | 409 `already_done`, as does another `POST /users` under that key |
| `POST /password` or `POST /logout` | 401, since the first ended its token. Sent with a new token, a change of password gets 403 `bad_password`, and a logout ends that token too |
| `POST /login` | a new token, since it ignores the key |
| Any write, with a token that has ended since | 401 |
| A write that was refused | whatever it would get now, since nothing was saved |
| A write whose reply wasn't kept | 409 `already_done`. A reply of over 2,000 bytes isn't kept while the server's memory is half full, and older builds kept none of over 1 MiB |

## Operating the service
The service listens on `HOST` (127.0.0.1) and `PORT` (8080), and keeps its data in the folder `DATA`
(data).

**To replace an admin,** start the service with a new `ADMIN_NAME` and `ADMIN_PASSWORD`, which adds
another. The name can't be a user's, or one that an admin had before. The new admin finds the old
one's id in `GET /users`, and sends `DELETE /users/:id`. That ends the old one's sign-ins for good,
even if the service is started with their name again. An admin can remove any earlier admin, but not
themselves or a later one, and a manager can't remove any. Users whom the old admin added stay, so
check that list too.

**After correcting a clock that was fast, save the territory plan again:** send what
`GET /territories` returns to `PUT /territories`. A handover skips the meetings that look past, and
they keep their old owner until you do. Any saved plan is accepted just as it's returned, and so is
its preview.

**Back up the data before upgrading from a build that can't pass deals or remove admins,** since
that build may refuse data that this one has written.

## What's proved, and what's only tested
`stet prove --thorough` checks the proofs, and `stet test --thorough --scripts` runs the tests. The
proofs trust the libraries for the store and for time zones, and say nothing about a call that
crashes or never ends.

### Proved for every route
No route can save a change that breaks one of these rules.

- No meeting is removed or changes its length. Its time changes only with a new record of the old
  time and the id of the user who changed it, and earlier records are never erased or rewritten.
- Changing the territories, a deal or an existing company can change a meeting's owner, rule and
  host, but never its time or anything else about it.
- No booking, a deputy's included, changes a territory, a deal or an existing company.
- Changing a representative, or making or withdrawing a ruling, changes no meeting, territory, deal
  or existing company.
- An edit of a company's domains alone changes no meeting.
- No booking skips the check for rivals that's listed below, and no meeting's `unrelated_to` ever
  changes.
- Unless it's rescheduled, a meeting stays with its host or passes to its owner. If it has a new
  owner who doesn't host it, it's marked as needing rescheduling until its owner does, or it's
  rescheduled.
- No representative, company or deal is removed, and a deal only ever changes while it's open: by
  closing, or by passing to another representative, which keeps its company, title and `opened_at`.
- Passing a deal changes no other deal, no company and no territory.

### Proved of one step
These proofs are about the functions that decide. What the routes pass to those functions, and do
with their answers, is only tested.

- **Finding the owner.** A company's whole family and all of its open deals are found, a territory
  covers just its locations and sizes, and the owner and rule follow the table in "Who owns a
  customer". It's only tested that the latest plan is used, and that a handover asks for the right
  owner of each meeting.
- **Finding free times.** A search of a calendar gives the earliest times in 366 days that are
  within working hours and clear of absences and meetings, and skips none. Loading that calendar
  from the saved hours, absences and meetings is only tested, here and for offers and bookings.
- **Making an offer.** An offer has only its host's free times, and starts with the earliest. The
  host is the deputy just when the owner can't meet within their `max_wait_days` and the deputy can
  meet sooner. It's only tested that the offer goes on to list all that the search found.
- **Booking or rescheduling.** The meeting gets the chosen time and host, and the rightful owner.
  The host is free, and is the owner or a deputy who may cover then. Any such choice passes the
  check of host and time. It's only tested that nothing else refuses a valid booking.
- **Handing a meeting over.** A new owner becomes the host if they were found to be free. If not,
  the meeting is marked, and has the status `needs_rescheduling` while it's upcoming. Finding out
  whether they're free is only tested.
- **A meeting's status.** Any other upcoming meeting is `booked` if its host's saved hours cover all
  of it and none of their absences touches it, and otherwise it's `needs_rescheduling`. It's only
  tested that the right time zone is looked up, and that lists, filters and reports go by that
  status.
- **Reporting a change.** A change of plan, or an edit of a company, does to each meeting just what
  its reported `before` and `after` say, and changes no other. It's only tested that every upcoming
  meeting concerned is reported, that each is in the right list, and that a preview gives the same
  report.

### Checked on every change
These rules aren't proved, but the service checks them before it saves a change, and saves nothing
if one fails.

- A deputy doesn't acquire a company that they covered by a deal that was opened for them, or passed
  to them, afterward. A meeting stops counting as their cover once it's canceled or its owner hosts
  it.
- The upcoming meetings that the change could affect have their rightful owner and rule.
- A new company without a parent is booked only if `unrelated_to` has every rival that an offer
  would list.
- Passing a deal changes no other family's meetings.
- Nobody hosts two meetings at once, and past and canceled meetings don't change.
- No company is given a name or an alias that another has.
- Nothing is given a new name, alias, title or contact that's invisible.
- Only managers change representatives, territories, deals, rulings or existing companies.

The first three checks share code with the routes, so a mistake in that code could pass them. That's
why the tests also compare the service with plain models that share none.

### Only tested
Everything else is only tested. That includes:

- signing in, who may remove a user, and that an admin is always left
- repeated writes, quotas and a plan's size
- matching company names, a domain's form, `like`, lookalikes, rivals and their owners, and the list
  of clashes
- a preview's fingerprint, and the refusal of other query parameters
- what a refusal says, and that it changes nothing
- that passing a deal to the person who has it changes nothing

The tests run generated histories of requests beside a model of owners, deputies and meetings, and
compare each preview with what then happens. They compare offers, bookings, lookalikes, rivals and
clashes with plain searches of generated data. Where meetings compete for a new owner's time, they
compare the choice with a search of every outcome. They also try races and crashes.

The scripts in test/ run the built server at its limits. They fill the quota of 10,000 meetings,
hand them all over, mark them all by a change of hours, and repeat the change of plan that has the
largest report. They also run the longest searches for a free time, and find the one rival among
10,000 lookalikes (100,000 in slow/).
