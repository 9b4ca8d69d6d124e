# Employee share buyback

An HTTP service that spends a fixed budget on employees' sealed offers of shares. Finance records each employee's grants and opens a buyback. Employees offer vested shares at up to ten asking prices, and may set a minimum sale. At the closing time, the service picks the one price that buys the most shares, cuts back oversubscribed offers in proportion, drops and reconsiders those whose minimums fail, and writes a statement for each seller. It moves no money. NOTES.md has the exact rules.

## Running it

    stet build
    FINANCE_NAME=finance FINANCE_PASSWORD='a long password' tmp/main

It listens on `HOST` and `PORT` (127.0.0.1:8080), and saves its data in the folder `DATA` (data/). The two settings above create the finance account the first time. This buyback closes in five seconds:

```sh
api() { curl -s -X "$2" "127.0.0.1:8080$3" ${1:+-H "Authorization: Bearer $1"} ${4:+--json "$4"}; }
field() { python3 -c "import json, sys; print(json.load(sys.stdin)['$1'])"; }

finance=$(api "" POST /login '{"name": "finance", "password": "a long password"}' | field token)
invitation=$(api "$finance" POST /employees '{"name": "ann"}')
api "" POST /join '{"code": "'"$(echo "$invitation" | field code)"'", "password": "only Ann knows"}'
ann=$(api "" POST /login '{"name": "ann", "password": "only Ann knows"}' | field token)

api "$finance" PUT "/employees/$(echo "$invitation" | field id)/grants/hire" \
  '{"shares": 4800, "starts_on": "2024-01-15", "months": 48, "cliff_months": 12}'
soon=$(python3 -c "import time; print(time.strftime('%FT%TZ', time.gmtime(time.time() + 5)))")
buyback=$(api "$finance" POST /buybacks '{"budget": 10000, "closes_at": "'"$soon"'"}' | field id)

api "$ann" PUT "/buybacks/$buyback/offer" \
  '{"tiers": [{"price": 10, "shares": 500}, {"price": 12.50, "shares": 500}], "minimum": 200}'
sleep 6
api "$ann" GET "/buybacks/$buyback/statement"
```

    {"outcome":"cut_back","price":12.50,"shares":800,"proceeds":10000.00,"lots":[{"grant":"hire","shares":800,"proceeds":10000.00}]}

## Routes

| Route | Who | What it takes or gives |
|-|-|-|
| `POST /join` | Anyone | An invitation's `code`, and a new `password` |
| `POST /login` | Anyone | `name` and `password`. It gives a bearer `token` |
| `POST /logout`, `POST /password` | Signed in | The second takes `password` and `new_password` |
| `POST /employees` | Finance | `name`. It gives an `id`, and a `code` to hand to the employee |
| `GET /employees`, `GET /employees/:id` | Finance | The list, or one employee's grants with what's vested and sold |
| `PUT`, `DELETE /employees/:id/grants/:name` | Finance | `shares`, `starts_on` and `months`, and optionally `cliff_months` (0), `every_months` (1) and, for someone who leaves, `stops_on` |
| `GET /me` | Employee | Their own grants. Here and for finance, `?as_of=2027-06-30` shows vesting on another day |
| `POST /buybacks` | Finance | `budget`, `closes_at` and optionally `max_price` |
| `POST /buybacks/:id/cancel` | Finance | Ends an open buyback without buying anything |
| `GET /buybacks`, `GET /buybacks/:id` | Signed in | The terms, the `price` once there is one, and a `status` of `open`, `closing`, `closed` or `canceled` |
| `PUT`, `GET`, `DELETE /buybacks/:id/offer` | Employee | Their own `tiers`, whose shares add up, and optionally a `minimum` number of shares |
| `GET /buybacks/:id/statement` | Employee | What they sold from each grant, and an `outcome` of `filled`, `cut_back`, `minimum_not_met`, `asked_too_much`, `no_vested_shares` or `nothing_bought` |
| `GET /buybacks/:id/sales` | Finance | The totals, and whom to pay |
| `GET /healthz` | Anyone | Whether the server is ready |

Money is a JSON number with at most two decimal places. A list takes `?limit=`, and `?from=` with the last page's `next`. A refusal has an `error` code and a `message`. A write that repeats an `Idempotency-Key` header isn't made twice.

## What's proved, and what's tested

**Proved** of the code that works out a settlement, whatever the offers, grants and budget:
- Nobody sells more shares than they offered at or below the price.
- A seller with a minimum sells at least that many, or none.
- The shares bought, times the price, are within the budget.
- What's been sold from a grant, counting earlier sales, never rises above what had vested by the closing day. Nothing vests before a grant's start or its cliff. The exact amount that vests after that is only tested.
- A statement's lots add up to the shares that came off the seller's grants.
- Given what each seller has on offer at the price, and how many shares the budget buys, those who aren't dropped are cut back in the same proportion, to within a share, and only as far as needed. Nobody stays dropped whose proportional share would meet their minimum. That this step is given all of those shares, and the whole budget, is only tested.

The compiler also checks that only its owner's read, the closing and the store's rules can open an offer, and that finance's list is the only other way into a statement. That trusts sign-in, and doesn't cover the data's files, which aren't encrypted.

**Checked at every change,** which is refused if it breaks one: a closing's saved statements agree with the offers, grants and budget; an offer is changed only by its owner, before closing; a buyback keeps its terms and closes once; and statements and past sales never change.

**Only tested:**
- That the price is the one that buys the most shares, who is dropped first, and ties. These are compared with a slow model that tries every price.
- That the oldest grant is sold from first.
- The routes and the amounts in their replies, who may call each, and that nobody can tell that someone else has made an offer.
- Crashes, disk failures and races around closing.
- The largest buyback allowed, by `slow/largest.sh tmp/main`. It settled in about half a second.
