# Employee share buyback

An HTTP service that spends a fixed budget on employees' sealed offers of shares. Finance records each employee's grants and opens a buyback, which may limit who sells and how much, and set a floor on the price. Employees offer vested shares at up to ten asking prices, and may set a minimum sale. At the closing time, the service picks the one price, from any floor up, that buys the most shares, cuts back oversubscribed offers in proportion, drops and reconsiders those whose minimums fail, and writes a statement for each seller. It moves no money. NOTES.md has the exact rules.

## Running it

    stet build
    TIME_ZONE=America/Los_Angeles FINANCE_NAME=finance FINANCE_PASSWORD='a long password' tmp/main

It listens on `HOST` and `PORT` (127.0.0.1:8080), and saves its data in the folder `DATA` (data/). `FINANCE_NAME` and `FINANCE_PASSWORD` create the finance account the first time that name is used. Each change that finance makes is logged to standard error. This buyback closes in five seconds:

```sh
api() { curl -s -X "$2" "127.0.0.1:8080$3" ${1:+-H "Authorization: Bearer $1"} ${4:+--json "$4"}; }
field() { python3 -c "import json, sys; print(json.load(sys.stdin)['$1'])"; }

finance=$(api "" POST /login '{"name": "finance", "password": "a long password"}' | field token)
invitation=$(api "$finance" POST /employees '{"name": "ann"}')
joined=$(api "" POST /join '{"code": "'"$(echo "$invitation" | field code)"'", "password": "only Ann knows"}')
recovery_code=$(echo "$joined" | field recovery_code)  # for Ann to keep, in case she forgets that
ann=$(api "" POST /login '{"name": "ann", "password": "only Ann knows"}' | field token)

api "$finance" PUT "/employees/$(echo "$invitation" | field id)/grants/hire" \
  '{"shares": 4800, "starts_on": "2024-01-15", "months": 48, "cliff_months": 12}'
soon=$(python3 -c "import time; print(time.strftime('%FT%TZ', time.gmtime(time.time() + 5)))")
buyback=$(api "$finance" POST /buybacks '{"budget": 10000, "max_price": 15, "closes_at": "'"$soon"'"}' | field id)

api "$ann" PUT "/buybacks/$buyback/offer" \
  '{"tiers": [{"price": 10, "shares": 500}, {"price": 12.50, "shares": 500}], "minimum": 200}'
sleep 6
api "$ann" GET "/buybacks/$buyback/statement"
```

    {"outcome":"cut_back","price":12.50,"shares":800,"proceeds":10000.00,"lots":[{"grant":"hire","shares":800,"proceeds":10000.00}]}

**To replace the finance account, restart with a new `FINANCE_NAME`.** Every other finance account is shut out before a request is answered. Naming one again lets it back in with the password that it had, whatever `FINANCE_PASSWORD` is, but its old tokens stay dead. If the name isn't set, is an employee's or can't be added, nobody's access changes, so check that the new account can sign in. Unused invitations keep working, and whoever ran the old account saw their codes. So have the new account invite again everyone who hasn't joined, which replaces those codes.

**A `min_price` can mean that fewer shares are bought.** The price is the one that buys the most shares from `min_price` up, and the budget still holds at that price. With $10,000 and a `min_price` of 10, two offers of 1,000 shares at $4 sell 500 each.

`TIME_ZONE` names the company's zone, and an unknown one stops the server from starting. A new buyback's closing day, `vested_by`, is the date there at `closes_at`, and `as_of` defaults to today's date there. The zones' rules are built in, so rebuild with a newer Stet if your country changes its clocks.

**Without `TIME_ZONE`, shares can be sold before they vest.** The closing day is then the date written in `closes_at`, so 5 pm on March 31 in California, sent in UTC, sells April 1's shares. `as_of` defaults to the date in UTC. A buyback keeps the `vested_by` that it was opened with, so after you set or change the zone, check the open one, and cancel it if that day is wrong.

The data is kept in memory, and so, for a day, is the reply to each write that has an `Idempotency-Key`. For a grant or a departure that's up to 11 KB. The largest buyback allowed closed with `STET_MEMORY=256M`, but not with 128M, and each buyback adds to the data. A closing that's short of memory or disk is tried again until it works, and until then its status stays `closing` and no other buyback can open.

## Routes

| Route | Who | What it takes or gives |
|-|-|-|
| `POST /join` | Anyone | An invitation's `code`, and a new `password`. It gives a `recovery_code` |
| `POST /login` | Anyone | `name` and `password`. It gives a bearer `token` |
| `POST /recover` | Anyone | `name`, their latest `recovery_code` and a `new_password`. It ends their sessions, and gives a new `recovery_code` |
| `POST /logout`, `POST /password` | Signed in | The second takes `password` and `new_password`, and gives a new `token` and `recovery_code` |
| `POST /employees` | Finance | `name`. It gives an `id`, and a `code` to hand to the employee |
| `GET /employees`, `GET /employees/:id` | Finance | The list, or one employee's grants with what's vested and sold, and any `left_on` |
| `PUT`, `DELETE /employees/:id/grants/:name` | Finance | `shares`, `starts_on` and `months`, and optionally `cliff_months` (0), `every_months` (1) and `stops_on`. A grant that's been sold from can't be deleted, and a correction has to leave those shares vested |
| `PUT`, `DELETE /employees/:id/departure` | Finance | `left_on`, their last day, after which none of their grants vests |
| `GET /me` | Employee | Their own grants. Here and for finance, `?as_of=2027-06-30` shows vesting on another day |
| `POST /buybacks` | Finance | `budget`, `closes_at`, and `max_price`, the most that it will pay for a share. Optionally `min_price`, the least that it will pay, and the limits `max_shares`, `max_percent`, `hold_months` and `leavers_may_sell` (true) |
| `POST /buybacks/:id/cancel` | Finance | Ends an open buyback without buying anything. Its statements and sales then get 409 `canceled`, in place of `not_closed` |
| `GET /buybacks`, `GET /buybacks/:id` | Signed in | The terms, the `price` once there is one, and a `status` of `open`, `closing`, `closed` or `canceled` |
| `GET /buybacks/:id/allowance` | Employee | The most `shares` that they may sell, what that's `limited_by`, and any `personal_limit` |
| `GET /buybacks/:id/allowances` | Finance | The same for every `employee`, with their `name`, and the whole company's total `shares` |
| `PUT`, `DELETE /buybacks/:id/limits/:employee` | Finance | `max_shares`, which replaces the buyback's `max_shares` and `max_percent` for that person. It gives their allowance |
| `PUT`, `GET`, `DELETE /buybacks/:id/offer` | Employee | Their own `tiers`, whose shares add up, and optionally a `minimum` number of shares |
| `GET /buybacks/:id/statement` | Employee | What they sold from each grant, and an `outcome` of `filled`, `cut_back`, `minimum_not_met`, `asked_too_much`, `no_vested_shares`, `not_allowed` or `nothing_bought` |
| `GET /buybacks/:id/sales` | Finance | The totals, and whom to pay |
| `GET /healthz` | Anyone | Whether the server is ready |

Money is a JSON number with at most two decimal places. A list takes `?limit=`, and `?from=` with the last page's `next`. A `from` that's damaged or is another list's gets 400. A refusal has an `error` code and a `message`. A write that repeats an `Idempotency-Key` header within a day isn't made twice.

A `recovery_code` is shown once, so have your client tell people to keep it. Finance, anyone who joined before there were codes, and anyone who has lost theirs gets one by changing their password. Nobody can reset a password without it. Tries are limited for each address, so behind a proxy set `STET_BEHIND_PROXY`, or everyone shares one limit.

## What's proved, and what's tested

The proofs start from the offers, grants and terms that are saved. That those are the ones that were sent is only tested. The proofs also take Stet's libraries on trust, including its sign-in, its calendar and its store.

**Proved of what a closing saves,** whatever the offers, grants, limits and budget:
- Nobody sells more shares than they offered at or below the price.
- The buyback has one price, and it's at least any `min_price`.
- Nobody sells more than their allowance, as worked out from the grants, departure and limits that are saved at that moment. The price and the cutback count only shares within allowances.
- A seller with a minimum sells at least that many, or none.
- Each offer gets a statement. The statements add up to the shares bought, and those, times the price, are within the budget.
- A statement has one lot for each of its seller's grants that lost shares, with that grant's name and just what it lost. A grant is sold from only once the older ones have no shares left that are vested and have been held long enough. Nobody else's grants change.
- What's been sold from a grant, counting earlier sales, never rises above what had vested by the closing day, by its seller's last day, or `hold_months` before the closing day.
- Those who aren't dropped are cut back in the same proportion, to within a share, and only as far as the budget needs. Nobody stays dropped whose proportional share would meet their minimum. Which offers are dropped, when not all can stay, is only tested.
- The price is the best one from any `min_price` up: no other there would buy more shares, and no lower one as many. What a price buys is counted in one pass over the offers, starting with the one whose minimum is the smallest part of it. Another combination of offers might buy more.
- If any price from `min_price` up would buy a share, something is bought.

**Proved of the statement that a seller reads:** it shows the buyback's price, and its proceeds, in all and for each lot, are the shares that it shows times that price. That those shares and lots are the ones that the closing saved, and that finance's list agrees, is only tested.

**Proved of vesting:** nothing vests before the cliff, and all of a grant only at its end. In between, it's exactly the part that whole steps have earned, rounded down. It's never ahead of the time served, it stops at `stops_on`, and it never goes back. Counting by someone's last day is the same as stopping each grant at the earlier of that and its `stops_on`.

**Proved of an allowance:** it's the largest sale that keeps to vesting, the rule on leavers, the hold, and the personal limit or else `max_shares` and `max_percent`. If no sale would, it's 0.

**Proved of every route and job,** including any that's added later, and also checked at every change:
- An offer is changed only by its owner, and only before closing.
- Only finance changes a personal limit, and only before closing.
- Only finance changes a departure. No departure, change to a grant or sale leaves someone with sold shares that vest after their last day.
- Only finance opens or cancels a buyback. A new one has a `max_price`. It keeps its terms and ends once, and never closes early.
- A statement is written only at closing, and never changes.
- Outside a closing, only finance changes grants, and that never changes a past sale, repeats a grant's name or puts a newer grant before an older one. If all that someone has sold has vested by today, it still has afterwards.

**Proved of recovery:** a recovery sets a member's password only after the code that was sent has matched the hash that's saved for that member. The match replaces that hash, and changes nothing else in the program's tables. A wrong code changes nothing, and the right one always matches. A change that's made as one member, even finance, can't touch another's code. That nobody who's signed out can change a code, except by joining or recovering, is only tested. The compiler checks that no other route replaces a password, apart from the library's own for joining and for changing one.

**Proved of a closing, once it starts:** the checks that are made at every change never refuse it, and working out the sales always ends, without a panic. Every change keeps true what a closing takes for granted: each offer belongs to an employee and asks at most `max_price`, and only a closed buyback has statements. A `min_price` is never above `max_price` either. So the price is at most `max_price`, unless an earlier release saved the buyback without one. This is for data that only the service has written. It's only tested that the closing starts when its time comes, that reading, checking and saving the rows doesn't panic, and that there's enough time and memory.

**Proved of secrecy:** until the closing acts on it, making, changing or withdrawing an offer makes no difference to anyone else's reply or refusal, or to what their request saves, apart from the hidden number that orders offers for a tie. That covers the routes in src/privacy.stet, which today leaves out only inviting, signing in and out, and the health check. Of joining, and changing or recovering a password, it covers just the work on the recovery code. It trusts each handler to pass the real caller, and to send the reply that it's given. The compiler also checks that only its owner's read, the closing and the store's rules can open an offer, and that finance's list is the only other way into a statement.

**Where the secrecy of an offer stops:**
- **Finance sees each invitation's code.** It could join as that employee first, get their recovery code, and then offer their shares and read their statements. The employee would find that their code doesn't work, unless finance gave them another account with a name that looks the same. That finance can't invite its way into an account once they've joined is only tested.
- **The results depend on the offers.** Everyone learns the price, finance learns who sold what, and a seller who is cut back can work out how much was on offer. Even an offer that sells nothing can move the price, if it would have displaced a larger one at a lower price. If finance's limits leave just one person able to sell, the results are about that person's offer alone.
- **The log names who signs in or chooses a password, and when.** It also names the sender and route of a request that's turned away unread, such as an offer of over 64 KiB. That it shows nothing else of an offer, or who made one, is only tested. `STET_AUDIT=all` would log every caller.
- The proof says nothing of how long a reply takes, and doesn't cover the data's files, which aren't encrypted.

**Only checked at run time:** the quota of 2,000 employees.

**Only tested:**
- That the one pass comes to the same as dropping and reconsidering offers as NOTES.md says, and who wins a tie or an odd share. These are compared with a slow model, with up to ten tiers and the largest amounts.
- That the closing takes the offers in the order that they were saved, whatever the clock says.
- That the closing day is the date in `TIME_ZONE`, or without one the date written in `closes_at`. The proofs start from a buyback's `vested_by`.
- A statement's `outcome`, and an allowance's `limited_by`.
- That an offer above the allowance is refused, and that the allowances and vested shares in replies are the ones that a closing would use. Whole buybacks with drawn limits, departures, corrections and floors are compared with slow models.
- Just which corrections to a grant are refused, and that today is the company's day.
- That no reply shows an employee someone else's personal limit or departure. Those can still affect the price and the cutback.
- That only the latest password, recovery code and sessions open an account, even after races and crashes. That includes finding the account by its name, that each reply's code is new and is the one that was saved, and that a recovery ends the sessions.
- That only the finance account that was named last works, after drawn restarts and after crashes.
- That no recovery code is in the log or the data's files, that every wrong name or code gets the same reply, and the limit on tries.
- That earlier releases' data opens, and that their buybacks close, without limits, a `min_price` or a `max_price`.
- That valid requests are accepted, the other amounts in replies, and who may read what.
- That a bad `min_price` is refused by name, and that no reply shows the lower price that would have been paid without it.
- That after closing, no reply shows an offer that asked too much or was dropped, or more of a seller's offer than what they sold.
- That paging gives each item once, that a damaged `from` or another list's is refused, and that no `from` tells of an offer that sold nothing.
- How many replies an employee can make the server keep.
- Crashes, disk failures and races around closing.
- The largest buyback allowed, by `slow/largest.sh tmp/main`. With every limit set, with a `min_price` or without, it settled in under half a second, and a page of allowances took a few hundredths of a second.
