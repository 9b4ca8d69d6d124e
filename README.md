# Employee share buyback

This HTTP service helps a company spend a fixed budget on buying shares back from its employees. Each employee secretly offers shares that they have already earned (their *vested* shares), at up to ten asking prices, and may set a minimum sale. At the closing time, the service picks the one price that buys the most shares, and everyone who sells gets that price. If too many shares are offered, it cuts every seller back in the same proportion. It then gives each seller a statement, and tells finance whom to pay. It doesn't move any money.

Read [the warnings](#warnings) before you run a real buyback. NOTES.md has the finer rules, such as who wins a tie.

## Running a buyback

1. **Start the server.** `FINANCE_NAME` and `FINANCE_PASSWORD` create the finance account the first time that name is used, and `TIME_ZONE` names the company's time zone.
2. **Finance invites each employee,** and hands them a code. They join with it, choose a password, and get a recovery code to keep.
3. **Finance records each employee's grants,** and the last day of anyone who has left.
4. **Finance opens the buyback,** with a budget, a closing time and the most that it will pay for a share. It may also set the least that it will pay, and limit who sells and how much. The most that one person may sell is their *allowance*.
5. **Employees make their offers.** They can change or withdraw them until the closing time.
6. **The buyback closes by itself.** Each seller reads their statement, and finance reads the list of sales and pays them.

This example takes those six steps, with a buyback that closes after five seconds. Paste it into bash in the project's folder. It needs Stet, curl and Python, and the first build takes a few minutes.

```sh
api() { curl -s -X "$2" "127.0.0.1:8080$3" ${1:+-H "Authorization: Bearer $1"} ${4:+--json "$4"}; echo; }
field() { python3 -c "import json, sys; print(json.load(sys.stdin)['$1'])"; }

# 1. Start a server on throwaway data, and sign in as finance.
stet build
DATA=$(mktemp -d) TIME_ZONE=America/Los_Angeles FINANCE_NAME=finance FINANCE_PASSWORD='a long password' tmp/main &
server=$!
curl -s --retry 10 --retry-connrefused -o /dev/null 127.0.0.1:8080/healthz
finance=$(api "" POST /login '{"name": "finance", "password": "a long password"}' | field token)

# 2. Invite Ann. She joins, and signs in.
invitation=$(api "$finance" POST /employees '{"name": "ann"}')
api "" POST /join '{"code": "'"$(echo "$invitation" | field code)"'", "password": "only Ann knows"}'
ann=$(api "" POST /login '{"name": "ann", "password": "only Ann knows"}' | field token)

# 3. Record her grant of 4,800 shares, which vest over four years.
api "$finance" PUT "/employees/$(echo "$invitation" | field id)/grants/hire" \
  '{"shares": 4800, "starts_on": "2024-01-15", "months": 48, "cliff_months": 12}'

# 4. Open a buyback of $10,000, at no more than $15 a share.
soon=$(python3 -c "import time; print(time.strftime('%FT%TZ', time.gmtime(time.time() + 5)))")
buyback=$(api "$finance" POST /buybacks '{"budget": 10000, "max_price": 15, "closes_at": "'"$soon"'"}' | field id)

# 5. Ann offers 500 shares at $10 and 500 more at $12.50, and won't sell fewer than 200.
api "$ann" PUT "/buybacks/$buyback/offer" \
  '{"tiers": [{"price": 10, "shares": 500}, {"price": 12.50, "shares": 500}], "minimum": 200}'

# 6. After the closing, finance reads whom to pay, and Ann reads her statement.
sleep 6
api "$finance" GET "/buybacks/$buyback/sales"
api "$ann" GET "/buybacks/$buyback/statement"
kill "$server"
```

The last reply is Ann's statement. A price of $10 would buy only 500 shares, so the price is $12.50, and the budget buys 800 of her 1,000.

    {"outcome":"cut_back","price":12.50,"shares":800,"proceeds":10000.00,"lots":[{"grant":"hire","shares":800,"proceeds":10000.00}]}

## Running the server

The server listens on `HOST` and `PORT`, which are 127.0.0.1 and 8080 unless you set them. It saves its data in the folder `DATA`, which is data/ unless you set it. It logs each change that finance makes to standard error.

A buyback's closing day, `vested_by`, is the date in `TIME_ZONE` at its closing time, and "today" is the date there too. An unknown zone stops the server from starting.

To replace the finance account, restart with a new `FINANCE_NAME`. Every other finance account is shut out before a request is answered. Naming one again lets it back in with the password that it had, whatever `FINANCE_PASSWORD` is, but its old tokens stay dead.

## Warnings

**Prices and dates**
- **Without `TIME_ZONE`, shares can be sold before they vest.** The closing day is then the date written in `closes_at`, so 5 pm on March 31 in California, sent in UTC, sells April 1's shares. Today is then the date in UTC.
- **A buyback keeps the closing day that it was opened with.** After you set or change the zone, check the open buyback, and cancel it if its `vested_by` is wrong. The zones' rules are built in, so rebuild with a newer Stet if your country changes its clocks.
- **"Never closes early" goes by the machine's clock.** If that jumps past the closing time, the buyback closes for good, even if the clock is then put right.
- **One share can set everyone's price.** While there's money to spare, a single dear share raises the price of all the others, up to `max_price`.
- **A `min_price` can mean that fewer shares are bought,** since the budget still holds. With $10,000 and a `min_price` of 10, two offers of 1,000 shares at $4 sell 500 each.

**Accounts**
- **Finance sees each invitation's code.** It could join as that employee first, sell their shares and read their statements, and the employee couldn't get the account back. They would find that their code doesn't work, unless finance gave them another account with a name that looks the same.
- **A new finance account should invite again everyone who hasn't joined.** Unused invitations keep working after a takeover, and whoever ran the old account saw their codes. Inviting a name again replaces its code. It gets 409 if that person has joined already, so it's safe to try everyone.
- **Check that a new finance account can sign in.** If `FINANCE_NAME` isn't set, is an employee's or can't be added, nobody's access changes.
- **Whoever learns a password can change it and keep the account.** That replaces the recovery code too, and nobody can freeze the account.
- **A recovery code is shown once, and nobody can reset a password without it.** So tell people to keep it. Anyone who has no code, including finance, gets one by changing their password.
- **A second account for the same person doesn't carry over their sales.** If you enter the same grants again, they can sell the same shares twice, so allow for their past sales by hand.

**Where the secrecy of an offer stops**
- **The results depend on the offers.** Everyone learns the price, finance learns who sold what, and a seller who is cut back can work out how much was on offer. Even an offer that sells nothing can move the price, and so show that it was made. If finance's limits leave just one person able to sell, the results are about that person's offer alone.
- **The log names who signs in or chooses a password, and when.** It also names the sender and route of a request that's turned away unread, such as an offer of over 64 KiB. `STET_AUDIT=all` would log every caller.
- **The data's files aren't encrypted,** and nothing hides how long a reply takes.

**Operating it**
- **`/healthz` says `ok` while a closing is stuck or nothing can be saved.** So watch the log and the buyback's `status` too.
- **A closing that's short of memory or disk waits,** and is tried again until it works. Until then its status stays `closing`, and no other buyback can open. The largest buyback allowed closed with `STET_MEMORY=256M`, but not with 128M.
- **The data is kept in memory, and each buyback adds to it.** So is the reply to each write that has an `Idempotency-Key`, for a day. For a grant or a departure that's up to 11 KB.
- **Stop the server before moving or restoring its data.** Otherwise it can lose a change that it has confirmed.
- **Behind a proxy, set `STET_BEHIND_PROXY`.** Tries at recovering a password are limited for each address, so without it everyone shares one limit.
- **A page has 50 items unless `limit` says otherwise, and at most 200.** So follow `next` to the end of the list of sales before you pay.
- **A grant's name has at most 64 bytes.** A longer one gets 404.

## Routes

| Route | Who | What it takes or gives |
|-|-|-|
| `POST /join` | Anyone | An invitation's `code`, and a new `password`. It gives a `recovery_code` |
| `POST /login` | Anyone | `name` and `password`. It gives a bearer `token` |
| `POST /recover` | Anyone | `name`, their latest `recovery_code` and a `new_password`. It ends their sessions, and gives a new `recovery_code` |
| `POST /logout`, `POST /password` | Signed in | The second takes `password` and `new_password`, and gives a new `token` and `recovery_code` |
| `POST /employees` | Finance | `name`. It gives an `id`, and a `code` to hand to the employee |
| `GET /employees`, `GET /employees/:id` | Finance | The list, or one employee's grants with what's vested and sold, and any `left_on` |
| `PUT`, `DELETE /employees/:id/grants/:name` | Finance | `shares`, `starts_on` and `months`, and optionally `cliff_months` (0), `every_months` (1) and `stops_on`. A grant that's been sold from can't be deleted, and a correction has to leave those shares vested |
| `PUT`, `DELETE /employees/:id/departure` | Finance | `left_on`, their last day, after which none of their grants vests |
| `GET /me` | Employee | Their own grants. Here and for finance, `?as_of=2027-06-30` shows vesting on another day |
| `POST /buybacks` | Finance | `budget`, `closes_at`, and `max_price`, the most that it will pay for a share. Optionally `min_price`, the least that it will pay, and the limits `max_shares`, `max_percent`, `hold_months` and `leavers_may_sell` (true) |
| `POST /buybacks/:id/cancel` | Finance | Ends an open buyback without buying anything. Its statements and sales then get 409 `canceled`, in place of `not_closed` |
| `GET /buybacks`, `GET /buybacks/:id` | Signed in | The terms, the `price` once there is one, and a `status` of `open`, `closing`, `closed` or `canceled` |
| `GET /buybacks/:id/allowance` | Employee | The most `shares` that they may sell, what that's `limited_by`, and any `personal_limit` |
| `GET /buybacks/:id/allowances` | Finance | The same for every `employee`, with their `name`, and the whole company's total `shares` |
| `PUT`, `DELETE /buybacks/:id/limits/:employee` | Finance | `max_shares`, which replaces the buyback's `max_shares` and `max_percent` for that person. It gives their allowance |
| `PUT`, `GET`, `DELETE /buybacks/:id/offer` | Employee | Their own `tiers`, whose shares add up, and optionally a `minimum` number of shares |
| `GET /buybacks/:id/statement` | Employee | What they sold from each grant, and an `outcome` of `filled`, `cut_back`, `minimum_not_met`, `asked_too_much`, `no_vested_shares`, `not_allowed` or `nothing_bought` |
| `GET /buybacks/:id/sales` | Finance | The totals, and whom to pay |
| `GET /healthz` | Anyone | Whether the server is ready |

Money is a JSON number with at most two decimal places. A list takes `?limit=`, and `?from=` with the last page's `next`. A `from` that's damaged or is another list's gets 400. A refusal has an `error` code and a `message`. A write that repeats an `Idempotency-Key` header within a day isn't made twice.

## What's proved, and what's only tested

*Proved* means that Stet has checked the rule for every possible case. *Tested* means that it held in the cases that were tried. The proofs start from the grants, offers and terms as they were saved by this service. They trust Stet's own sign-in, calendar and storage.

**These are proved of every closing:**
- Everyone who sells gets the same price. It's no less than they asked or than any `min_price`, and no more than any `max_price`.
- The shares bought never cost more than the budget.
- Of the prices that the buyback allows, none would have bought more shares, and no lower one as many. That's under the service's own way of dropping offers whose minimums fail, and choosing other offers to drop might buy more.
- A seller with a minimum sells at least that many shares, or none. Nobody is left out whose fair share at that price would have met their minimum. The rest are cut back in the same proportion, to within a share, and only as far as the budget needs.
- Nobody sells more than their allowance, shares that vest after the closing day or after their last day, or shares that their account has already sold.
- Every offer gets a statement, which lists just what came off that seller's grants, oldest first. The statements add up to the shares bought.
- Working out the sales always finishes, and the service's own checks never refuse the result.

**These are proved too:**
- A grant vests just as its schedule says, rounded down. An allowance is the most that vesting and the buyback's limits permit.
- The money on a statement is the shares that it shows, times the buyback's price.
- Only its owner can change an offer, and only before closing. Until then, it makes no difference to what anyone else is told when they work with grants, departures, buybacks, allowances or offers.
- Only finance can change a grant's schedule, a departure or a personal limit, or open or cancel a buyback. None of that changes a past sale. If all that someone has sold has vested, it stays vested.
- A buyback keeps its terms, ends once and never closes early. A statement never changes.
- Recovering a password takes the recovery code that's saved for that account, and replaces it.

**These are only tested:**
- What's saved is what was sent, each request is treated as its real sender's and gets the reply that was worked out for it, and valid requests are accepted.
- The closing starts on time, uses the right day for your time zone, can read and save its data, and survives crashes, full disks and last-moment offers. The largest buyback allowed was settled in under half a second, which `slow/largest.sh tmp/main` measures.
- The right offers are dropped when not all can stay, and the right seller wins a tie or an odd share.
- The shares and allowances that people are shown are the ones that the closing uses and saves, and finance's list agrees with the statements. The same goes for the reasons given in `outcome` and `limited_by`.
- An offer above the allowance is refused, and so are just the corrections that would unvest a sale.
- Offers stay secret after closing, and the log doesn't give them away. People can read only what's meant for them, so nobody sees a colleague's limit or departure.
- Only the latest password, recovery code and sessions open an account, and finance can't get into one once its owner has joined. Only the finance account that was named last works.
- Paging gives each item once, the limits on tries and repeated writes hold, and earlier releases' data still opens.

The limit of 2,000 employees isn't proved, but is checked on every change.
