# Fleet vehicle swap quotes

An HTTP service that quotes adding and removing fleet vehicles in the middle of a policy's term. It
rates each added vehicle from the rate table in force, prorates by the days left, and keeps a minimum
earned premium from a vehicle that leaves soon after joining. A quote that the broker accepts becomes
an endorsement, and a policy's endorsements can be downloaded as a spreadsheet.

## Running it
Build it with `stet build`, and start it with the first admin's name and password:

    ADMIN_NAME=root ADMIN_PASSWORD='a long password' tmp/main

It listens on `HOST` and `PORT` (127.0.0.1:8080), and saves its data in the folder `DATA` (data).
When it's deployed, set `HOSTS` to the names that it answers to.

Log in, publish rates, and give a broker a key:

```sh
url=http://127.0.0.1:8080
field() { python3 -c "import json, sys; print(json.load(sys.stdin)['$1'])"; }
token=$(curl -s $url/login --json '{"name": "root", "password": "a long password"}' | field token)
as_admin() { curl -s -H "Authorization: Bearer $token" "$@"; }

as_admin $url/rate-tables --json '{
  "annual_base_cents": {"van": 292000, "truck": 584000},
  "territories": ["city", "rural"],
  "factor_tables": [
    {"name": "area", "factors": {"by_territory": {"city": 1.25, "rural": 0.9}}},
    {"name": "weight", "factors": {"by_class": {"truck": 1.2}}, "otherwise": 1},
    {"name": "theft", "factors": {"by_class_and_territory": {"truck": {"city": 1.1}}}, "otherwise": 1}
  ],
  "minimum_earned_percent": 25
}'
broker=$(as_admin $url/brokers --json '{"name": "Ann & Co"}' | field id)
key=$(as_admin $url/brokers/$broker/keys --json '{"label": "office"}' | field key)
```

Then, as the broker's system, add a van in March for $3,060, and see what dropping it in May returns.
That's $2,295 and not $2,450, because the van has to earn its minimum of $765.

```sh
as_broker() { curl -s -H "Authorization: Bearer $key" "$@"; }
as_broker $url/policies --json '{"number": "CA-1", "starts": "2027-01-01"}'
quote=$(as_broker $url/policies/CA-1/quotes --json '{"changes": [
  {"type": "add", "vin": "1FTBW3XM5HKA12345", "class": "van", "territory": "city", "effective": "2027-03-01"}
]}' | field id)
as_broker -X POST $url/policies/CA-1/quotes/$quote/accept
as_broker $url/policies/CA-1/quotes --json '{"changes": [
  {"type": "remove", "vin": "1FTBW3XM5HKA12345", "effective": "2027-05-01"}
]}'
as_broker $url/policies/CA-1/endorsements.csv
```

## Routes
| Who | Route | What it does |
|-|-|-|
| Broker | `POST /policies` | Registers `number`, `starts` and `term_months` (1 to 12, and 12 if it's left out) |
| | `GET /policies`, `GET /policies/:number` | Lists or shows them |
| | `GET /policies/:number/vehicles` | Lists the fleet |
| | `POST /policies/:number/quotes` | Quotes 1 to 1,000 `changes` |
| | `GET /policies/:number/quotes/:id` | Shows a quote, which is `open`, `accepted` or `lapsed` |
| | `POST /policies/:number/quotes/:id/accept` | Makes it the next endorsement |
| | `GET /policies/:number/endorsements.csv` | Downloads the history |
| Actuary or admin | `POST /rate-tables` | Publishes the next version, which is in force at once |
| | `GET /rate-tables/current`, `GET /rate-tables/:version` | Shows one |
| | `POST /login`, `POST /logout`, `POST /password` | The last takes `password` and `new_password` |
| Admin | `POST /actuaries`, `GET /actuaries`, `DELETE /actuaries/:id` | Adds (`name`, `password`), lists or disables |
| | `POST /brokers`, `GET /brokers` | Adds or lists |
| | `POST /brokers/:id/keys` | Takes a `label`, and ten minutes after login, the admin's `password`. The key is shown once |
| | `GET /brokers/:id/keys`, `DELETE /brokers/:id/keys/:key_id` | Lists or revokes |
| Anyone | `GET /healthz` | Says whether it's up |

JSON amounts are in cents, and the spreadsheet's are in dollars. A return is a negative amount. Lists
of policies, vehicles and brokers take `limit`, and `from` with the last page's `next`. Send an
`Idempotency-Key` header to retry a quote or an acceptance safely. A refusal looks like
`{"error": "outside_term", "message": "…", "field": "changes[1]"}`.

## What's proved, and what isn't
**Proved,** given that the store reads back what it saved:
- An added vehicle's premium is its full-term premium prorated by the days left, to the nearest cent,
  and never exceeds the full-term premium.
- A removal's return is never negative, and never leaves less earned than the minimum. It's the
  prorated premium for the days left, or else just enough less to leave exactly the minimum. Leaving
  later never returns more.
- A quote has as many lines as changes were posted, and their amounts add up exactly to its total,
  both as it's saved and as it's put in the reply.
- Every rating on a quote is marked with the version that was in force when the quote was saved.
  That a rating's figures come from the version it's marked with, whether it's worked out or
  reused from the cache, is only tested.
- No route alters or removes a published rate table, a quote or an endorsement.

**Checked on every write:** a vehicle joins a policy only once its earlier cover there has ended, and
a removal ends just the cover that was paid for.

**Only tested:** the arithmetic of the factor tables; that each line is priced from the change that
was posted; when ratings are reused and quotes lapse; the other fields of replies, and the
spreadsheet; that brokers are kept apart and each role can do only its job; and that crashes, retries
and simultaneous requests lose nothing and charge nothing twice.
