# Whose Prospect Is It

An HTTP service that books sales meetings with the rightful representative.

An assistant enters a prospect's company, location and size. The service decides who owns the
account, and offers that owner's times, or a deputy's when the wait is too long. Managers can preview
a territory change, and see which meetings would stay, move or need rescheduling.

An account is a whole family of companies. Its owner comes from the first rule that applies, which
every offer and meeting names:

| `rule.kind` | The owner is |
|-|-|
| `open_deal` | whoever has the oldest open deal with any company in the family |
| `territory` | the representative of the first territory that covers the family's top company |
| `parent_territory` | the same, when the prospect is a branch of that company |
| `fallback` | the plan's representative for everything else |

NOTES.md has the choices that were made where SPEC.md is silent.

## Running it

    stet build
    ADMIN_NAME=boss ADMIN_PASSWORD='a long password' tmp/main

It listens on `HOST` (127.0.0.1) and `PORT` (8080), and keeps its data in the folder `DATA` (data).
In another shell:

```sh
TOKEN=$(curl -s 127.0.0.1:8080/login --json '{"name": "boss", "password": "a long password"}' |
  sed 's/.*"token":"\([^"]*\)".*/\1/')
api() { curl -s -w '\n' -H "Authorization: Bearer $TOKEN" -X "$1" "127.0.0.1:8080$2" --json "$3"; }

HOURS='[{"days": ["mon", "tue", "wed", "thu", "fri"], "start": "09:00", "end": "17:00"}]'
api PUT /reps/bo '{"name": "Bo", "time_zone": "Europe/Paris", "hours": '"$HOURS"'}'
api PUT /reps/ann '{"name": "Ann", "time_zone": "Europe/Berlin", "hours": '"$HOURS"', "deputy": "bo"}'
api PUT /territories '{"territories": [{"name": "DACH", "rep": "ann", "locations": ["DE", "AT", "CH"]}], "fallback": "bo"}'

# Ask whose prospect it is, and book the first time on offer.
ACME='{"company": "Acme", "location": "DE", "employees": 250}'
OFFER=$(api POST /offers '{"prospect": '"$ACME"', "limit": 3}'); echo "$OFFER"
START=$(echo "$OFFER" | sed 's/.*"times":\["\([^"]*\)".*/\1/')
api POST /meetings '{"prospect": '"$ACME"', "contact": "Kim Lee", "host": "ann", "start": "'"$START"'"}'

# See what would happen if Bo took everything.
api POST /territories/preview '{"territories": [], "fallback": "bo"}'
```

## The API
Bodies are JSON, and `?` marks an optional field. Times are RFC 3339, and a location is an ISO 3166
code such as `DE` or `US-CA`. A list takes `limit` and `cursor`, and returns `items` and the `next`
cursor. An error is `{"error": code, "message": text}`. A write that's repeated with the same
`Idempotency-Key` header is done only once.

| For anyone | Takes |
|-|-|
| `POST /login` | `name`, `password`. It returns the bearer `token` that the routes below need |
| `GET /healthz` | |

| For any user | Takes |
|-|-|
| `POST /offers` | `prospect`, `minutes?` (30), `from?` (now), `limit?` (50). It saves nothing |
| `POST /meetings` | the offer's `prospect`, `minutes?` and `from?`, with `host`, `start` and `contact` |
| `GET /meetings` | `from?` (now), `owner?`, `host?`, `status?` |
| `GET /meetings/:id/offer` | `from?`, `limit?`. It offers new times for that meeting |
| `POST /meetings/:id/reschedule` | `host`, `start`, and the offer's `from?` |
| `GET /meetings/:id`, `POST /meetings/:id/cancel` | |
| `POST /reps/:rep/absences` | `start`, `end` |
| `GET /reps/:rep/absences`, `DELETE /reps/:rep/absences/:id` | |
| `GET /companies` | `like?`, which keeps the names with the same first word |
| `GET /companies/:id` | nothing. It also shows the family and the owner |
| `GET /reps`, `GET /territories`, `GET /deals`, `POST /logout` | |
| `POST /password` | `old_password`, `new_password` |

| For managers | Takes |
|-|-|
| `PUT /reps/:id` | `name`, `time_zone`, `hours`, `deputy?`, `max_wait_days?` (7) |
| `POST /companies`, `PATCH /companies/:id` | `name`, `location`, `employees`, `parent?`, `aliases?` |
| `POST /deals` | `company`, `title`, `rep?` (the account's owner) |
| `POST /territories/preview` | `fallback`, and `territories` in order of priority. Each has `name`, `rep`, `locations?` (everywhere), `min_employees?` and `max_employees?` |
| `PUT /territories` | the same. With a preview's `?fingerprint=`, it's refused if the effects have changed since |
| `POST /users` | `name`, `password`, `role` (`assistant` or `manager`) |
| `POST /deals/:id/close`, `GET /users`, `DELETE /users/:id` | |

A **prospect** has `company`, `location`, `employees` and `parent?`, which is a company's id. A new
company is saved with its first booking. An offer lists `lookalikes`, which are similar names in other
families. If one is the prospect's parent, ask again with its id.

A **meeting** has an owner in its `ownership`, and a `host` who attends. Its `status` is `booked`,
`needs_rescheduling`, `past` or `canceled`. It needs rescheduling if its host is away, or if its
account has a new owner who can't make the promised time. In that second case, its `host_role` is
`former_owner` or `former_deputy` in place of `owner` or `deputy`. Either way, the time stands until
someone reschedules it.

## What's proved, checked and tested
**Proved**, trusting the store's library:
- No route removes a meeting, or changes its time without recording the old time and who changed it.
- No change to the territories, a deal or an existing company books, re-times or cancels a meeting.
  So no booking, a deputy's included, changes any of those.
- Given a family's top company and open deals, the owner and the named rule are those in the table
  above. Finding the family and its deals, and whether a territory covers a company, are only tested.
- A search of a calendar finds no time that overlaps an absence or a booked quarter-hour in it.
  Loading the calendar, working hours, and missing no free time are only tested.
- The choice of host in a handover keeps the present one, unless the rightful owner was found to be
  free. Finding that out is only tested.

**Checked on every change**, which isn't saved otherwise: upcoming meetings have their rightful owner
and rule, nobody hosts two meetings at once, past and canceled meetings don't change, and only
managers change representatives, territories, deals or existing companies.

**Only tested:** the rest, including when a deputy is offered, that a deputy is refused a deal, and
that a preview matches its change. The tests include generated histories against a plain model, races,
crashes, and handing over 10,000 meetings on the built server.
