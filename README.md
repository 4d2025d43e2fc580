# Fleet vehicle swap quotes

This is an HTTP service for an insurer of commercial fleets. Brokers use it to find out what it costs to add
a vehicle to a policy in the middle of its term, to remove one, or to move one to another class or territory.

An actuary publishes rate tables, and a broker's system posts changes and gets a quote. The service rates each
added or moved vehicle from the table in force, and prorates by the days left. A vehicle that leaves soon after
joining still pays a minimum, which is called the minimum earned premium. A quote changes the policy only once
the broker accepts it. It then becomes an endorsement, and a policy's endorsements can be downloaded as a
spreadsheet. NOTES.md has the exact rules, and AGENTS.md says how the code is laid out.

## Running it
Build it with `stet build`, and start it with the first admin's name and password:

    ADMIN_NAME=root ADMIN_PASSWORD='a long password' tmp/main

It listens on `HOST` and `PORT` (127.0.0.1:8080), and saves its data in the folder `DATA` (data).
When it's deployed, set `HOSTS` to the names that it answers to.

## Getting a quote
First, as the admin, log in, publish rates, and give a broker a key. The example needs curl and python3.

```sh
url=http://127.0.0.1:8080
field() { python3 -c "import json, sys; print(json.load(sys.stdin)['$1'])"; }
token=$(curl -s $url/login --json '{"name": "root", "password": "a long password"}' | field token)
as_admin() { curl -s -H "Authorization: Bearer $token" "$@"; }

as_admin $url/rate-tables --json '{
  "annual_base_cents": {"van": 292000, "truck": 584000},
  "territories": ["city", "rural"],
  "factor_tables": [
    {"name": "area", "factors": {"by_territory": {"city": 1.25, "rural": 0.9}}},
    {"name": "weight", "factors": {"by_class": {"truck": 1.2}}, "otherwise": 1},
    {"name": "theft", "factors": {"by_class_and_territory": {"truck": {"city": 1.1}}}, "otherwise": 1}
  ],
  "minimum_earned_percent": 25,
  "minimum_earned_flat_cents": 25000
}'
broker=$(as_admin $url/brokers --json '{"name": "Ann & Co"}' | field id)
key=$(as_admin $url/brokers/$broker/keys --json '{"label": "office"}' | field key)
```

That table's minimum earned premium is "25% or $250, whichever is greater". `minimum_earned_flat_cents` is
a whole number from 0 to 10,000,000,000, and 0 if it's left out. To change a rate or the minimum, publish a
new table.

Then, as the broker's system, register a policy, and ask what it costs to add a van in March. A removal or a
move can't be dated more than 60 days back, so the policy is for the next odd year, which always has 365 days.

```sh
as_broker() { curl -s -H "Authorization: Bearer $key" "$@"; }
year=$(( ($(date -u +%Y) + 1) | 1 ))
as_broker $url/policies --json '{"number": "CA-1", "starts": "'$year'-01-01"}'
reply=$(as_broker $url/policies/CA-1/quotes --json '{"changes": [
  {"type": "add", "vin": "1FTBW3XM5HKA12345", "class": "van", "territory": "city", "effective": "'$year'-03-01"}
]}')
echo "$reply" | python3 -m json.tool --indent 2
```

The van is rated $3,650 for the year, so its 306 days cost $3,060, and its minimum is $765. Your quote's id,
time and year may differ.

```json
{
  "id": "066482284753288cd45e61f3168d4ff1",
  "status": "open",
  "quoted_at": "2027-01-07T22:14:04.553Z",
  "rate_version": 1,
  "lines": [
    {
      "type": "add",
      "vin": "1FTBW3XM5HKA12345",
      "class": "van",
      "territory": "city",
      "effective": "2029-03-01",
      "days_left": 306,
      "full_term_cents": 365000,
      "minimum_earned_cents": 76500,
      "amount_cents": 306000
    }
  ],
  "total_cents": 306000
}
```

Accept that quote, and see what dropping the van in May returns. That's $2,295 and not $2,450, because it has
to earn its minimum. Then keep it, move it to the rural territory in May instead, which returns $686, and
download the history.

```sh
quote=$(echo "$reply" | field id)
as_broker -X POST $url/policies/CA-1/quotes/$quote/accept
as_broker $url/policies/CA-1/quotes --json '{"changes": [
  {"type": "remove", "vin": "1FTBW3XM5HKA12345", "effective": "'$year'-05-01"}
]}'
quote=$(as_broker $url/policies/CA-1/quotes --json '{"changes": [
  {"type": "move", "vin": "1FTBW3XM5HKA12345", "territory": "rural", "effective": "'$year'-05-01"}
]}' | field id)
as_broker -X POST $url/policies/CA-1/quotes/$quote/accept
as_broker $url/policies/CA-1/endorsements.csv
```

## Routes
| Who | Route | What it does |
|-|-|-|
| Broker | `POST /policies` | Registers `number`, `starts` and `term_months` (1 to 12, and 12 if it's left out) |
| | `GET /policies`, `GET /policies/:number` | Lists or shows them |
| | `GET /policies/:number/vehicles` | Lists the fleet |
| | `POST /policies/:number/quotes` | Quotes 1 to 1,000 `changes` |
| | `GET /policies/:number/quotes/:id` | Shows a quote, which is `open`, `accepted` or `lapsed`, or 404 if it was dropped |
| | `POST /policies/:number/quotes/:id/accept` | Makes it the next endorsement |
| | `GET /policies/:number/endorsements.csv` | Downloads the history |
| Actuary or admin | `POST /rate-tables` | Publishes the next version, which is in force at once |
| | `GET /rate-tables/current`, `GET /rate-tables/:version` | Shows one |
| | `POST /login`, `POST /logout`, `POST /password` | The last takes `password` and `new_password` |
| Admin | `POST /actuaries`, `GET /actuaries`, `DELETE /actuaries/:id` | Adds (`name`, `password`), lists or disables |
| | `POST /brokers`, `GET /brokers` | Adds or lists |
| | `POST /brokers/:id/keys` | Takes a `label`, and ten minutes after login, the admin's `password`. The key is shown once |
| | `GET /brokers/:id/keys`, `DELETE /brokers/:id/keys/:key_id` | Lists or revokes |
| Anyone | `GET /healthz` | Says whether it's up |

A change has a `type` (`add`, `move` or `remove`), `vin`, `class`, `territory` and `effective` date. A
removal may leave out the class and the territory. A move gives a new class, a new territory or both, and
one that it leaves out stays as it is.

A move's line has an addition's fields, as they are after the move. It also has `previous_class`,
`previous_territory`, `premium_cents` (the vehicle's premium after the move) and `minimum_applied` (whether
the minimum is above the pro rata premium). In the spreadsheet it's one row, with no `earned_premium`.

JSON amounts are in cents, and the spreadsheet's are in dollars. A return is a negative amount. Lists
of policies, vehicles and brokers take `limit`, and `from` with the last page's `next`. Send an
`Idempotency-Key` header to retry a quote or an acceptance safely. A refusal looks like
`{"error": "outside_term", "message": "…", "field": "changes[1]"}`.

## Undoing a move
A move that's dated the same day as the vehicle's latest move replaces it. A removal undoes every move that's
dated on or after it, so a booked move doesn't block an earlier sale. Either way, the endorsements and their
rows stay as they were, and the new line's amount settles the difference. Upgrading, below, has one exception.

## What it doesn't prevent
- **An addition to a term that ended over 60 days ago can't be taken back.** It's accepted and charged, but
  removing it gets `too_far_back`.
- **One vehicle can be charged on two policies for the same days,** with no warning, since a VIN is only
  compared within a policy.
- **A broker can take a rate cut mid-term,** by moving a vehicle away and back, since every move is rated
  afresh. That reaches up to 60 days back, even after the term has ended.

## What's proved, and what's only tested
`stet prove --thorough` checks the proofs, and `stet test --thorough --scripts` runs the tests. The proofs
assume that the store reads back what it saved, and that the data began empty and was changed only by these
routes. They don't cover a request that panics or runs out of time. The numbers are those of NOTES.md's rules.

**These are proved:**
- **Prices (1, 2 and 4).** Valid changes get a price, unless a limit refuses the request. Each line prices the
  change that was posted at its place, by the formulas in NOTES.md. An addition never costs more than its
  full-term premium. A removal never charges, and leaves at least the minimum earned. The lines add up exactly
  to the total.
- **Ratings (3).** A rating that's worked out follows its table, and every rating on a quote is marked with the
  version that was in force.
- **Saved data (5, 6 and 8).** No route alters a rate table, a quote or an endorsement, or removes any but an
  unaccepted quote. The fleet changes only by an endorsement, and each change goes on from where its vehicle
  stood. No removal or move is quoted or accepted over 60 days after its date.
- **A vehicle's changes together (5, 10 and 11).** In any series that goes on like that, no day is covered or
  canceled twice. From joining to leaving, the vehicle keeps its percentage and its flat amount, and pays
  between its minimum and its highest full-term premium, leaving out moves that were undone or replaced.
- **Unaccepted quotes (9).** No quote takes its broker's count of changes past 200,000, or further past it. One
  is dropped only while that count is over, and only if it has the broker's lowest unaccepted id.
- **Brokers (7).** No call that's listed in src/book_privacy.stet changes or depends on another broker's data.
  A page of policies or vehicles has only the broker's own.

**These are only tested:**
- Requests are read correctly, each handler calls the proved code, and replies and spreadsheets are written
  correctly and in full. That includes which error a refused change gets, and when a quote is shown as lapsed.
- The cache reuses ratings, and gives a quote just what was put in it.
- The rows that are saved for undoing a vehicle's moves agree with its history.
- Each broker's own count of unaccepted changes is right, and its lowest id is its oldest quote.
- A key stands for the right broker, whole replies give nothing away, each role can do only its job, and a new
  admin replaces the earlier ones (12).
- Crashes, retries and simultaneous requests lose nothing and charge nothing twice.
- Earlier releases' data opens, and its quotes and vehicles go on working under today's limits.
- One broker's unaccepted quotes leave a 512 MB server room for another's.

Neither covers timing. Brokers share the cache, so a quick quote can hint that someone had that class and
territory rated before, though not who.

slow/busiest_day.stet makes every write that one broker is allowed in a day, and slow/memory.stet checks the
figures under Memory. They're too slow for `stet test`, and their first lines say how to run them.

## Replacing an admin
Restart with an `ADMIN_NAME` that has never been used here, and its `ADMIN_PASSWORD`. That adds the new admin,
disables every earlier one and ends their sessions, all in one write. Their names can't be used again.

A start that adds nobody changes nothing, so **check that the new admin can log in.** Nobody is added if
the name is missing or taken, or the password is too short. **A new `ADMIN_PASSWORD` alone does nothing:**
an admin changes their password by `POST /password`.

Actuaries and brokers' keys go on working, including any that the old admin made and kept. So afterwards:
- List each broker's keys, and revoke every one that the old admin could have seen. Give the broker a new
  key first.
- List the actuaries, and disable any that you don't know. Have the others change a password that the old
  admin set.

## Memory
Everything is kept in memory, up to `STET_MEMORY` (such as `512M`), or else the machine's limit.
To size a server, add up what it will hold by these figures, and **give it twice that.** They were measured by
filling a server, and rounded up. A code is a class, a territory or a policy number.

| Bytes for each | With 8-letter codes | With 64-letter codes |
|-|-:|-:|
| Accepted addition or removal | 550 | 900 |
| Accepted move | 950 | 1,500 |
| Unaccepted addition or removal | 400 | 600 |
| Unaccepted move | 850 | 1,200 |
| Policy | 100 | 100 |
| KB of a rate table's JSON | 11,000 | |
| KB of a sparse table's JSON | 18,000 | |
| Keyed one-change quote and its acceptance | 2,400 | 3,200 |
| Further change on those | 1,200 | 1,200 |

- **Accepted changes and policies** are kept forever.
- **Unaccepted quotes** stop growing at 200,000 changes for each broker. That's up to 120 MB of additions, or
  240 MB of moves. There's no limit on the total across brokers.
- **Rate tables** are kept forever, in every version, at 6 to 11 times the size of their JSON. A sparse one,
  which gives each class a factor for just one territory, takes more. So a 273 KB table takes up to 3 MB each
  time it's published, and 130 to 220 versions fill a 512 MB server by themselves.
- **Idempotency keys** are kept with their replies for a day. The last two rows are what they add to the
  others, so 40,000 one-change quotes a day need up to 96 MB more with short codes. Keyed writes may be
  refused from 70% of the limit.

The log warns once half of the memory is used. At three quarters, a write that adds data gets 507,
whichever broker sends it, and saves nothing. Small reads still work, but a large request, such as a
long spreadsheet, may get 503. Nothing that was saved is lost, so restart with a higher `STET_MEMORY`.

## Upgrading
**Take a backup first.** This release opens the data of every earlier one, but a release that couldn't undo a
move can't open what this one saves. What an earlier release accepted stands, and its open quotes keep
their figures.

- **A move that was priced before moves could be undone can't be replaced or undone,** even if it's accepted
  after the upgrade. It keeps the minimum that it gave even if it covers no day, which is the one exception to
  rule 10 in NOTES.md. A removal that's dated before it gets `before_last_change`, and a removal or a move on
  its date goes on from it. Moves that are quoted since then can be undone, back to that one.
- **Tables and vehicles from before the flat amount have none.** Their data takes about 3% more memory, or 11%
  if it's from before moves.
- **If an earlier release left several admins,** they all stay until a start adds a new one.
- **The first release's unaccepted quotes count toward each broker's 200,000 changes.** The first start lists
  them. For each million, that takes about 6 s and 40 MB, so raise `STET_MEMORY` first if there are that many.
- **A broker that's over that limit is cut back at its next quote,** so an upgrade deletes nothing by itself, and
  a full server stays full until then. That quote spends at most 8 s on it, which is enough for about 600,000
  quotes. If there are more, or the server stops meanwhile, the broker's next quote carries on.
