# Fleet vehicle swap quotes

An HTTP service that quotes adding, moving and removing fleet vehicles in the middle of a policy's term.
It rates each added or moved vehicle from the rate table in force, prorates by the days left, and keeps a
minimum earned premium from a vehicle that leaves soon after joining. A quote that the broker accepts
becomes an endorsement, and a policy's endorsements can be downloaded as a spreadsheet.

## Running it
Build it with `stet build`, and start it with the first admin's name and password:

    ADMIN_NAME=root ADMIN_PASSWORD='a long password' tmp/main

It listens on `HOST` and `PORT` (127.0.0.1:8080), and saves its data in the folder `DATA` (data).
When it's deployed, set `HOSTS` to the names that it answers to.

Log in, publish rates, and give a broker a key:

```sh
url=http://127.0.0.1:8080
field() { python3 -c "import json, sys; print(json.load(sys.stdin)['$1'])"; }
token=$(curl -s $url/login --json '{"name": "root", "password": "a long password"}' | field token)
as_admin() { curl -s -H "Authorization: Bearer $token" "$@"; }

as_admin $url/rate-tables --json '{
  "annual_base_cents": {"van": 292000, "truck": 584000},
  "territories": ["city", "rural"],
  "factor_tables": [
    {"name": "area", "factors": {"by_territory": {"city": 1.25, "rural": 0.9}}},
    {"name": "weight", "factors": {"by_class": {"truck": 1.2}}, "otherwise": 1},
    {"name": "theft", "factors": {"by_class_and_territory": {"truck": {"city": 1.1}}}, "otherwise": 1}
  ],
  "minimum_earned_percent": 25,
  "minimum_earned_flat_cents": 25000
}'
broker=$(as_admin $url/brokers --json '{"name": "Ann & Co"}' | field id)
key=$(as_admin $url/brokers/$broker/keys --json '{"label": "office"}' | field key)
```

That table's minimum earned premium is "25% or $250, whichever is greater". `minimum_earned_flat_cents` is
a whole number from 0 to 10,000,000,000, and 0 if it's left out. To change it, publish a new table. That
affects only the vehicles that join afterwards, since each keeps the amount that it joined under. A vehicle
that's charged less than the flat amount has its whole premium as its minimum.

Then, as the broker's system, add a van in March for $3,060, and see what dropping it in May returns.
That's $2,295 and not $2,450, because the van has to earn its minimum of $765. Then keep it, and
move it to the rural territory in May instead, which returns $686. A removal or a move can't be dated
more than 60 days back, so the policy is for the next odd year, which always has 365 days.

```sh
as_broker() { curl -s -H "Authorization: Bearer $key" "$@"; }
year=$(( ($(date -u +%Y) + 1) | 1 ))
as_broker $url/policies --json '{"number": "CA-1", "starts": "'$year'-01-01"}'
quote=$(as_broker $url/policies/CA-1/quotes --json '{"changes": [
  {"type": "add", "vin": "1FTBW3XM5HKA12345", "class": "van", "territory": "city", "effective": "'$year'-03-01"}
]}' | field id)
as_broker -X POST $url/policies/CA-1/quotes/$quote/accept
as_broker $url/policies/CA-1/quotes --json '{"changes": [
  {"type": "remove", "vin": "1FTBW3XM5HKA12345", "effective": "'$year'-05-01"}
]}'
quote=$(as_broker $url/policies/CA-1/quotes --json '{"changes": [
  {"type": "move", "vin": "1FTBW3XM5HKA12345", "territory": "rural", "effective": "'$year'-05-01"}
]}' | field id)
as_broker -X POST $url/policies/CA-1/quotes/$quote/accept
as_broker $url/policies/CA-1/endorsements.csv
```

## Undoing a move
A move that's dated the same day as the vehicle's latest move replaces it. A removal undoes every move that's
dated on or after it, so a booked move doesn't block an earlier sale. Either way, the endorsements and their
rows stay as they were, and the new line's amount settles the difference.

## What it doesn't prevent
- **An addition to a term that ended over 60 days ago can't be taken back.** It's accepted and charged, but
  removing it gets `too_far_back`.
- **One vehicle can be charged on two policies for the same days,** with no warning, since a VIN is only
  compared within a policy.
- **A broker can take a rate cut mid-term,** by moving a vehicle away and back, since every move is rated
  afresh. That reaches up to 60 days back, even after the term has ended.

## Replacing an admin
Restart with an `ADMIN_NAME` that has never been used here, and its `ADMIN_PASSWORD`. That adds the new admin,
disables every earlier one and ends their sessions, all in one write. Their names can't be used again.

A start that adds nobody changes nothing, so **check that the new admin can log in.** Nobody is added if
the name is missing or taken, or the password is too short. **A new `ADMIN_PASSWORD` alone does nothing:**
an admin changes their password by `POST /password`.

Actuaries and brokers' keys go on working, including any that the old admin made and kept. So afterwards:
- List each broker's keys, and revoke every one that the old admin could have seen. Give the broker a new
  key first.
- List the actuaries, and disable any that you don't know. Have the others change a password that the old
  admin set.

## Memory
Everything is kept in memory, up to `STET_MEMORY` (such as `512M`), or else the machine's limit.
To size a server, add up what it will hold by these figures, and **give it twice that.** They were measured by
filling a server, and rounded up. A code is a class, a territory or a policy number.

| Bytes for each | With 8-letter codes | With 64-letter codes |
|-|-:|-:|
| Accepted addition or removal | 550 | 900 |
| Accepted move | 950 | 1,500 |
| Unaccepted addition or removal | 400 | 600 |
| Unaccepted move | 850 | 1,200 |
| Policy | 100 | 100 |
| KB of a rate table's JSON | 11,000 | |
| KB of a sparse table's JSON | 18,000 | |
| Keyed one-change quote and its acceptance | 2,400 | 3,200 |
| Further change on those | 1,200 | 1,200 |

- **Accepted changes and policies** are kept forever.
- **Unaccepted quotes** stop growing at 200,000 changes for each broker. That's up to 120 MB of additions, or
  240 MB of moves.
- **Rate tables** are kept forever, in every version, at 6 to 11 times the size of their JSON. A sparse one,
  which gives each class a factor for just one territory, takes more. So a 273 KB table takes up to 3 MB each
  time it's published, and 130 to 220 versions fill a 512 MB server by themselves.
- **Idempotency keys** are kept with their replies for a day. The last two rows are what they add to the
  others, so 40,000 one-change quotes a day need up to 96 MB more with short codes. Keyed writes may be
  refused from 70% of the limit.

The log warns once half of the memory is used. At three quarters, a write that adds data gets 507,
whichever broker sends it, and saves nothing. Small reads still work, but a large request, such as a
long spreadsheet, may get 503. Nothing that was saved is lost, so restart with a higher `STET_MEMORY`.

## Upgrading
**Take a backup first.** This release opens the data of every earlier one, but a release that couldn't undo a
move can't open what this one saves. What an earlier release accepted stands, and its open quotes keep their figures.

- **A move that was priced before moves could be undone can't be replaced or undone,** even if it's accepted
  after the upgrade. It keeps the minimum that it gave even if it covers no day, which is the one exception to
  rule 10 in NOTES.md. A removal that's dated before it gets `before_last_change`, and a removal or a move on
  its date goes on from it. Moves that are quoted since then can be undone, back to that one.
- **Tables and vehicles from before the flat amount have none.** Their data takes about 3% more memory, or 11%
  if it's from before moves.
- **If an earlier release left several admins,** they all stay until a start adds a new one.
- **The first release's unaccepted quotes count toward each broker's 200,000 changes.** The first start lists
  them. For each million, that takes about 6 s and 40 MB, so raise `STET_MEMORY` first if there are that many.
- **A broker that's over that limit is cut back at its next quote,** so an upgrade deletes nothing by itself, and
  a full server stays full until then. That quote spends at most 8 s on it, which is enough for about 600,000
  quotes. If there are more, or the server stops meanwhile, the broker's next quote carries on.

## Routes
| Who | Route | What it does |
|-|-|-|
| Broker | `POST /policies` | Registers `number`, `starts` and `term_months` (1 to 12, and 12 if it's left out) |
| | `GET /policies`, `GET /policies/:number` | Lists or shows them |
| | `GET /policies/:number/vehicles` | Lists the fleet |
| | `POST /policies/:number/quotes` | Quotes 1 to 1,000 `changes` |
| | `GET /policies/:number/quotes/:id` | Shows a quote, which is `open`, `accepted` or `lapsed`, or 404 if it was dropped |
| | `POST /policies/:number/quotes/:id/accept` | Makes it the next endorsement |
| | `GET /policies/:number/endorsements.csv` | Downloads the history |
| Actuary or admin | `POST /rate-tables` | Publishes the next version, which is in force at once |
| | `GET /rate-tables/current`, `GET /rate-tables/:version` | Shows one |
| | `POST /login`, `POST /logout`, `POST /password` | The last takes `password` and `new_password` |
| Admin | `POST /actuaries`, `GET /actuaries`, `DELETE /actuaries/:id` | Adds (`name`, `password`), lists or disables |
| | `POST /brokers`, `GET /brokers` | Adds or lists |
| | `POST /brokers/:id/keys` | Takes a `label`, and ten minutes after login, the admin's `password`. The key is shown once |
| | `GET /brokers/:id/keys`, `DELETE /brokers/:id/keys/:key_id` | Lists or revokes |
| Anyone | `GET /healthz` | Says whether it's up |

A change has a `type` (`add`, `move` or `remove`), `vin`, `class`, `territory` and `effective` date. A
removal may leave out the class and the territory. A move gives a new class, a new territory or both, and
one that it leaves out stays as it is.

A move's line has an addition's fields, as they are after the move. It also has `previous_class`,
`previous_territory`, `premium_cents` (the vehicle's premium after the move) and `minimum_applied` (whether
the minimum is above the pro rata premium). In the spreadsheet it's one row, with no `earned_premium`.

JSON amounts are in cents, and the spreadsheet's are in dollars. A return is a negative amount. Lists
of policies, vehicles and brokers take `limit`, and `from` with the last page's `next`. Send an
`Idempotency-Key` header to retry a quote or an acceptance safely. A refusal looks like
`{"error": "outside_term", "message": "…", "field": "changes[1]"}`.

## What's proved, and what isn't
The proofs take it that the store reads back what it saved, and say nothing of a request that panics
or runs out of time. They begin once a request has been read, and end before its reply is written as
JSON or CSV. That each handler calls the proved code, and sends back its answer, is only tested.

The proofs about saved data are for data that began empty and was changed only by these routes. Nothing
rechecks what an earlier release saved, until a write touches it. It's only tested that tables and
vehicles from before the flat amount have none.

The numbers below are those of the rules in NOTES.md.

**Proved of premiums (1, 2, 4, 8, 10 and 11)**
- An added vehicle's premium is its full-term premium prorated by the days left, to the nearest cent,
  and never exceeds the full-term premium.
- An added vehicle's minimum is the greater of its percentage and its flat amount, but no more than its
  premium.
- A term ends its number of months after it starts, as NOTES.md says.
- A removal is priced from the vehicle as it was before its moves from that date on. That vehicle earns its
  premium less the days left, or exactly its minimum if that's more. The return is what was paid less that,
  and is never negative. Leaving later never returns more, unless there's a move between the two dates. The
  earlier vehicle is read from rows that its moves saved, and it's only tested that those agree with its
  history.
- A move's premium, minimum and amount are as NOTES.md says, by the percentage and the flat amount that
  the vehicle joined under. It never brings the premium above both the pro rata premium and the minimum
  that it goes on from.
- A move that replaces another is priced from the vehicle as it was before that one. No line is priced from a
  move that would cover no day, unless an earlier release priced that move.
- With no flat amount, a minimum comes from the percentage alone, on joining and after a move.
- Each line of a quote prices the change that was posted at its place, with that VIN and date, on that
  policy. An addition or a move has the class and territory that were posted, and a move keeps one that's
  left out. That's the quote which is saved and put in the reply.
- No move is quoted that keeps both the class and the territory, and no removal that gives a class or a
  territory other than the one that its line shows.
- The lines' amounts add up exactly to the total, both as it's saved and in the reply.
- Every field of a line that a broker is shown is the saved line's, and rules 1 and 2 hold of the
  figures as they're shown. A row of the spreadsheet has the figures of the line and quote that it's
  made from, to the cent. Its `accepted_on` and `change`, and that each line gets its own row, are only
  tested.
- No removal or move is quoted that's dated over 60 days back.
- Valid changes are always priced, unless the request is too large, the broker is over its daily limit
  or the server is full.

**Proved of a vehicle's changes taken together (2, 5, 10 and 11)**
- No day is covered twice or canceled twice, and a vehicle never gets back more than it paid.
- The changes that still count each go on from the one before, and never from a move that covers no day,
  apart from an earlier release's.
- The days before each move that counts keep their rate, and none of those moves lowers the minimum.
- However often it moves, it keeps the percentage and the flat amount that it joined under.
- From joining to leaving, it pays no more than the highest full-term premium of the changes that count. One
  that rejoins starts afresh, so it can pay more than that over the term.
- From joining to leaving, it pays at least the minimum of each change that counts, and always the one that it
  joined with. That's at least its flat amount, or its first charge if that's less.

These are proved of any series of changes that follows the rule on joining, moving and leaving, below.
Each write is held to that rule, but no proof reads the whole series back from a policy's saved history.
So it's only tested that going back through a vehicle's saved rows finds what that history would.

**Proved of ratings (3)**
- A rating that's worked out is the class's base rate times each factor in turn, rounded as NOTES.md
  says, with that table's minimum earned percentage and flat amount.
- Every addition's or move's rating is marked with the version in force when its quote was saved. A
  removal isn't covered, since it's priced from what the vehicle was charged when it joined or last moved.
- Only right ratings go into the cache, and if right ones come out, a quote has that version's figures
  for each class and territory. **The proof stops at the cache:** that it gives back only what was put
  in, and that the handler passes that on to the pricing, are only tested.

**Proved of every route, and also checked on every write (5, 6, 8, 9 and 11)**
- No published rate table or endorsement is altered or removed, and no quote is altered. No broker or
  policy is removed, and no policy's term changes. A new version comes with its table.
- An accepted quote is never removed.
- A policy's endorsements are numbered from 1 with no gaps. Each is one of its quotes, which was priced
  for that place in its history, under the version that's in force when it's accepted.
- The fleet changes only by an endorsement, and each line of one changes its vehicle exactly once.
- The rule on joining, moving and leaving: a vehicle joins a policy only once its earlier cover there has
  ended. A removal or a move goes on from the cover that the vehicle had before its moves from that date on,
  and from all that it has paid. A move is never dated before the latest one, never lowers that cover's
  minimum, and keeps the percentage and the flat amount that the vehicle joined under.
- What a vehicle was before a move is saved by accepting that move, and by nothing else.
- No removal or move is accepted more than 60 days after its date, by the server's clock.
- No quote takes its broker's count of unaccepted changes past 200,000, or further past it.
- Those counts, added up over all brokers, rise and fall by just the changes on unaccepted quotes. No
  claim says that of each broker's count by itself.

**Also proved (6 and 9)**
- A quote is accepted just if it's next in line, its rates are in force, none of its removals or moves
  is over 60 days back and the policy has room.
- A quote is dropped only while its broker's count is over 200,000, and only if it's that broker's
  unaccepted quote with the lowest id. That it isn't the new quote is checked on every call. It's only
  tested that the lowest id is the oldest, that the first release's quotes all get counted, and that a
  broker which that release left far over the limit is brought within it.
- A policy is registered just if the broker hasn't used its number and is under the limit.
- The history that's read for the spreadsheet has all of the policy's endorsements, in order.

**Proved of brokers (7).** The routes reach policies, quotes, fleets and endorsements only through
src/book.stet. Of its calls for a broker:
- None adds, alters or removes anything of another broker's, so none drops another broker's quote.
- Other brokers' data makes no difference to an answer, a refusal or what's saved, apart from the two
  lists that come in pages. For those, it's proved only that each item is the broker's own.

This covers the calls that are listed in src/book_privacy.stet, and stops there. It's only tested that
a key stands for the right broker, and that whole replies, with their pages, give nothing away. Timing
isn't covered: brokers share the cache, so a quick quote can hint that someone had that class and
territory rated before.

**Also only tested:** when ratings are reused; which error a refused change gets; when a quote is shown as
lapsed; that the fleet's list leaves no vehicle out; that one broker's unaccepted quotes leave a 512 MB
server room for another's; following a list's `next`; the other fields of replies; that each role can do
only its job; that a new admin replaces the earlier ones (12); and that crashes, retries and simultaneous
requests lose nothing and charge nothing twice.

slow/busiest_day.stet makes every write that one broker is allowed in a day, and slow/memory.stet checks the
figures for memory. The gate doesn't run them, and their first lines say how to.
