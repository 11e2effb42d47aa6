# Whose Prospect Is It

An HTTP service that books sales meetings with the rightful representative.

An assistant enters a prospect's company, location and size. The service decides who owns the
account, and offers that owner's times, or a deputy's when the wait is too long. Managers can preview
a territory change or an edit of a company, and see which meetings would stay, move or need rescheduling.
It also catches similar companies that have different owners, both before booking and after.

An account is a whole family of companies. Its owner comes from the first rule that applies, which
every offer and meeting names:

| `rule.kind` | The owner is |
|-|-|
| `open_deal` | whoever has the oldest open deal with any company in the family |
| `territory` | the representative of the first territory that covers the family's top company |
| `parent_territory` | the same, when the prospect is a branch of that company |
| `fallback` | the plan's representative for everything else |

NOTES.md has the choices that were made where SPEC.md is silent.

## Running it

    stet build
    ADMIN_NAME=boss ADMIN_PASSWORD='a long password' tmp/main

It listens on `HOST` (127.0.0.1) and `PORT` (8080), and keeps its data in the folder `DATA` (data).
In another shell:

```sh
TOKEN=$(curl -s 127.0.0.1:8080/login --json '{"name": "boss", "password": "a long password"}' |
  sed 's/.*"token":"\([^"]*\)".*/\1/')
api() { curl -s -w '\n' -H "Authorization: Bearer $TOKEN" -X "$1" "127.0.0.1:8080$2" --json "$3"; }

HOURS='[{"days": ["mon", "tue", "wed", "thu", "fri"], "start": "09:00", "end": "17:00"}]'
api PUT /reps/bo '{"name": "Bo", "time_zone": "Europe/Paris", "hours": '"$HOURS"'}'
api PUT /reps/ann '{"name": "Ann", "time_zone": "Europe/Berlin", "hours": '"$HOURS"', "deputy": "bo"}'
api PUT /territories '{"territories": [{"name": "DACH", "rep": "ann", "locations": ["DE", "AT", "CH"]}], "fallback": "bo"}'

# Ask whose prospect it is, and book the first time on offer.
ACME='{"company": "Acme", "location": "DE", "employees": 250}'
OFFER=$(api POST /offers '{"prospect": '"$ACME"', "limit": 3}'); echo "$OFFER"
START=$(echo "$OFFER" | sed 's/.*"times":\["\([^"]*\)".*/\1/')
api POST /meetings '{"prospect": '"$ACME"', "contact": "Kim Lee", "host": "ann", "start": "'"$START"'"}'

# See what would happen if Bo took everything.
api POST /territories/preview '{"territories": [], "fallback": "bo"}'
```

**To replace an admin,** start the service with a new `ADMIN_NAME` and `ADMIN_PASSWORD`, which adds another.
The name can't be a user's, or one that an admin had before. The new admin finds the old one's id in
`GET /users`, and sends `DELETE /users/:id`. That ends the old one's sign-ins for good, even if the service is
started with their name again. An admin can remove any earlier admin, but not themselves or a later one, and
a manager can't remove any. Users whom the old admin added stay, so check that list too.

**After correcting a clock that was fast, save the territory plan again:** send what `GET /territories`
returns to `PUT /territories`. A handover skips the meetings that look past, and they keep their old
owner until you do. Any saved plan is accepted just as it's returned, and so is its preview.

**Back up the data before upgrading from a build that can't pass deals or remove admins,** since that build
may refuse data that this one has written.

## The API
Bodies are JSON, and `?` marks an optional field. Times are RFC 3339, and a location is an ISO 3166
code such as `DE` or `US-CA`. A list takes `limit` and `cursor`, and returns `items` and the `next`
cursor. An error is `{"error": code, "message": text}`.

A write that one user **repeats** within a day with the same `Idempotency-Key` header is done only once, and
gets its first reply again, with any `status` as it was then. That holds after a restart too, and for a
change of plan's whole report. Another request under a used key gets 409 `key_reused`. The exceptions are:

| A repeat of | Gets |
|-|-|
| `POST /users` | 409 `already_done`, as does another `POST /users` under that key |
| `POST /password` or `POST /logout` | 401, since the first ended its token. Sent with a new token, a change of password gets 403 `bad_password`, and a logout ends that token too |
| `POST /login` | a new token, since it ignores the key |
| Any write, with a token that has ended since | 401 |
| A write that was refused | whatever it would get now, since nothing was saved |
| A write whose reply wasn't kept | 409 `already_done`. A reply of over 2,000 bytes isn't kept while the server's memory is half full, and older builds kept none of over 1 MiB |

| For anyone | Takes |
|-|-|
| `POST /login` | `name`, `password`. It returns the bearer `token` that the routes below need |
| `GET /healthz` | |

| For any user | Takes |
|-|-|
| `POST /offers` | `prospect`, `minutes?` (30), `from?` (now), `limit?` (50). It saves nothing |
| `POST /meetings` | the offer's `prospect`, `minutes?` and `from?`, with `host`, `start`, `contact` and `unrelated_to?` |
| `GET /meetings` | `from?` (now), `owner?`, `host?`, `status?` |
| `GET /meetings/:id/offer` | `from?`, `limit?`. It offers new times for that meeting |
| `POST /meetings/:id/reschedule` | `host`, `start`, and the offer's `from?` |
| `GET /meetings/:id`, `POST /meetings/:id/cancel` | |
| `POST /reps/:rep/absences` | `start`, `end` |
| `GET /reps/:rep/absences`, `DELETE /reps/:rep/absences/:id` | |
| `GET /companies` | `like?`, which keeps those with a name or an alias that has the same first word, or that an offer would take for it, accents aside |
| `GET /companies/:id` | nothing. It also shows the family, the owner, and as `unrelated` the other companies in its own rulings, oldest first |
| `GET /clashes` | nothing but a list's `limit` and `cursor` |
| `GET /reps`, `GET /territories`, `GET /deals`, `POST /logout` | |
| `POST /password` | `old_password`, `new_password` |

| For managers | Takes |
|-|-|
| `PUT /reps/:id` | `name`, `time_zone`, `hours`, `deputy?`, `max_wait_days?` (7) |
| `POST /companies` | `name`, `location`, `employees`, `parent?`, `aliases?`, `domains?` |
| `POST /companies/:id/preview` | what the `PATCH` takes. It gives the same refusal, or a report like a territory preview's, on the upcoming meetings of the company's family as it is and as it would be |
| `PATCH /companies/:id` | any of a company's fields. It checks that report's `?fingerprint=`, and refuses other query parameters, as `PUT /territories` does |
| `PUT /companies/:id/unrelated/:other` | nothing. It rules the two unrelated, and `DELETE` withdraws that |
| `POST /deals` | `company`, `title`, `rep?` (the account's owner) |
| `POST /deals/:id/pass` | `rep`, who gets that open deal. It returns the deal |
| `POST /territories/preview` | `fallback`, and `territories` in order of priority. Each has `name`, `rep`, `locations?` (everywhere), `min_employees?` and `max_employees?` |
| `PUT /territories` | the same. With a preview's `?fingerprint=`, it's refused if the effects have changed since. Any other query parameter gets 400 `unknown_name` |
| `POST /users` | `name`, `password`, `role` (`assistant` or `manager`) |
| `POST /deals/:id/close`, `GET /users`, `DELETE /users/:id` | |

A name, an alias, a title or a contact gets 400 if it has only spaces and **invisible** characters, which are
Unicode's default ignorables. One that an older build saved still works.

A **prospect** has `company`, `location`, `employees`, `domain?` and `parent?`, which is a company's id. A
new company is saved with its first booking. An offer lists up to ten `lookalikes`, which are companies
in other families. Those with an identical domain come first, oldest first, and then those whose names
begin most like the prospect's. If one is its parent, ask again with that id.

A **rival** is any lookalike, even beyond the ten shown, that has a different owner, unless their families
are ruled unrelated. An offer's `rivals` are the first ten in the order of lookalikes, counting only the
first from each family. Each has `id`, `name` and `owner`.

A booking may give up to ten companies' ids as `unrelated_to`, which the meeting keeps and shows. An
otherwise valid booking of a new company without a parent gets 409 `possible_relative`, unless that has
every id that `rivals` would list at that moment. The message gives the first missing one's name, id and
owner. Other bookings, and reschedulings, are never refused for this.

A **clash** is a company that has an upcoming meeting and a rival. For a family's top company, a meeting
with any company in the family counts. Any other company still needs a meeting of its own. `GET /clashes`
lists each once, as they are now, oldest company first, with `id`, `name`, `owner` and `rivals`. A booking's
`unrelated_to` doesn't clear one. A manager does that, by a ruling or a link.

Two families are ruled unrelated for as long as a **ruling** names a member of each. The order of its two
ids doesn't matter, and making or withdrawing it returns 204, even if there's nothing to change. An unknown
id gets 404, and ruling on two of one family gets 409 `same_family`. A ruling hides no lookalike, and never
prevents a link.

A company has up to 50 **domains**, and companies may share one. A prospect's `domain` counts, and is
saved, only if its company is new. A domain is lowercased and loses any leading `www.`. It must then be
two or more labels of ASCII letters, digits and hyphens, joined by dots, in at most 253 characters, or the
request gets 400. gmail.com, outlook.com, hotmail.com and yahoo.com can be saved, but never match. Nor
does eu.acme.com match acme.com.

In lookalikes and in `like`, spaces, hyphens and most other punctuation separate the **words** of a name or
an alias. A dot does so only if it has at least two letters or digits directly on each side. So Salesforce
finds Salesforce.com, but E.ON is one word. A name without spaces, such as トヨタ自動車九州, is one word too, so
トヨタ自動車 doesn't find it. Words don't decide which names mean the same company: Salesforcecom is
Salesforce.com.

**Accents** are ignored in lookalikes and in `like`, but still tell companies apart. So Nestle is a new
company, with Nestlé suggested. An accent is a mark that Unicode can split from a Latin letter, and
nothing else is guessed at: o doesn't find ø, and Mueller doesn't find Müller.

A **meeting** has an owner in its `ownership`, and a `host` who attends. Its `status` is `booked`,
`needs_rescheduling`, `past` or `canceled`. It needs rescheduling for as long as its host is away, or
it isn't wholly within their present hours in their present time zone. It also does if its account has
a new owner who can't make the promised time, and then its `host_role` is `former_owner` or
`former_deputy` in place of `owner` or `deputy`. In every case, the time stands until someone
reschedules it.

A **passed deal** keeps its id, company, title, `opened_at` and place among its family's open deals. If
it holds the account, the account and its upcoming meetings go with it. The family's other deals stay
where they are. An unknown deal gets 404, then a missing or unknown `rep` gets 400, and then a closed deal
gets 409 `closed`. Passing a deal to the person who has it changes nothing.

Opening, passing or closing a deal, or changing a company's parent, gets 409 `deputy_cannot_own` if a
deputy would then win a company that they covered, by a deal that was opened for them or passed to them
after that meeting was booked. The message gives the deputy's id and that company's name. If the deal is
already open, it also gives the id and title of that deal, which has to be closed or go to someone else.

## What's proved, checked and tested
The proofs trust the libraries for the store and for time zones, and are about calls that return.

**Proved for every route**, and checked on every change too:
- No meeting is removed or changes its length. Its time changes only with a new record of the old time
  and who changed it, and earlier records are never erased or rewritten.
- Changing the territories, a deal or an existing company can change a meeting's owner, rule and host,
  but never its time or anything else about it.
- No booking, a deputy's included, changes a territory, a deal or an existing company.
- A change to a representative, such as new hours, changes no meeting, territory, deal or existing
  company.
- Nor does making or withdrawing a ruling.
- An edit of a company's domains alone changes no meeting.
- No booking skips the check for rivals that's listed below, and no meeting's `unrelated_to` ever changes.
- Unless it's rescheduled, a meeting stays with its host or passes to its owner. If it has a new owner
  who doesn't host it, it's marked as needing rescheduling until its owner does, or it's rescheduled.
- No representative, company or deal is removed, and a deal only ever changes while it's open: by closing,
  or by passing to another representative, which keeps its company, title and `opened_at`.
- Passing a deal changes no other deal, no company and no territory.

**Proved of the functions that decide.** What other code passes to them, and does with their answers, is
only tested. In searches, offers and bookings, "free" means free in a calendar that's loaded from the saved
hours, absences and meetings, and that loading is only tested too.

| Proved | Where that stops, and tests take over |
|-|-|
| A company's whole family and all of its open deals are found, a territory covers just its locations and sizes, and the owner and rule are those in the table at the top | That the plan is the latest, and that a handover asks for the right owner of each meeting |
| A search of a calendar gives the earliest times in 366 days that are within working hours and clear of absences and meetings, and skips none | Loading the calendar |
| An offer has only its host's free times, and starts with the earliest. It's the deputy's just when the owner can't meet within their `max_wait_days` and the deputy can meet sooner | That it goes on to list all that the search found |
| A booking or a rescheduling has the chosen time and host and the rightful owner. The host is free, and is the owner or a deputy who may cover then. Any such choice passes the check of host and time | That nothing else refuses a valid booking |
| When an account changes hands, its new owner takes over a meeting if they were found to be free. If not, the meeting is marked, and has the status `needs_rescheduling` while it's upcoming | Finding out whether the new owner is free, even for a single meeting |
| Any other upcoming meeting is `booked` if its host's saved hours cover all of it and none of their absences touches it, and otherwise `needs_rescheduling` | Looking up the host's time zone, and that lists, filters and reports go by that status |
| A territory change, or an edit of a company, does to each meeting just what its reported `before` and `after` say, and changes no other | That every upcoming meeting (for a company, of its old and new families) is reported, in the right list of `stay`, `move` and `needs_rescheduling`, and that a preview gives the same report |

**Checked on every change**, which isn't saved otherwise, but not proved:
- A deputy doesn't acquire a company that they covered by a deal that was opened for them, or passed to
  them, afterward. A meeting stops counting as their cover once it's canceled or its owner hosts it.
- The upcoming meetings that the change could affect have their rightful owner and rule.
- A new company without a parent is booked only if `unrelated_to` has every rival that an offer would list.
- Passing a deal changes no other family's meetings.
- Nobody hosts two meetings at once, and past and canceled meetings don't change.
- No company is given a name or an alias that another has.
- Nothing is given a new name, alias, title or contact that's invisible.
- Only managers change representatives, territories, deals, rulings or existing companies.

The first three checks share code with the routes, so a mistake there could pass them. For the first two,
generated histories also compare the server with a plain model that shares none. The same histories
compare each preview with what then happened to the meetings, and generated calendars compare offers and
bookings with a plain search. Which meetings pass on, when they compete for a time, is compared with a
search of every outcome. Lookalikes, rivals and clashes are compared with a plain search of generated
companies, deals, rulings and meetings.

**Only tested:** the rest, including sign-in, who may remove a user and that an admin is always left, repeated
writes, a plan's size, matching company names, a domain's form, lookalikes, rivals and their owners, the
list of clashes, `like`, a preview's fingerprint, the refusal of other query parameters, what a refusal says
and that it changes nothing, and that passing a deal to the person who has it changes nothing. The tests
include races and crashes. On the built server, they hand over 10,000 meetings, mark them all by a change of
hours, repeat the change of plan that has the largest report, run the longest searches for a free time,
and find the one rival among 10,000 lookalikes (100,000 in slow/).
