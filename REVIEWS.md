# Reviews

## 2027-01-08, at 7b9aa0e (after `min_price`)

**No bug found.**

### What was tried
All of this ran on the built server, except the expired invitation and the keyed sign-ins, which were simulated.
- 480 drawn buybacks, against a new model written from NOTES.md that tries every price. They had floors, minimums, ties, limits, departures, month ends, earlier sales and edits to grants, and a quarter were killed around closing. Every price, statement, allowance and page of sales agreed.
- Odd money, dates, names and queries, and misspelled or repeated fields. A billion shares, a price of a trillion, the year 9999, and the 2,001st employee.
- Strangers and colleagues on others' routes, and what the log and the pages' cursors give away. An `Idempotency-Key` repeated after a restart, shared by two callers, and sent with 150 sign-ins. An expired invitation.
- Offers racing the closing, buybacks opened at once, and two joins racing a new invitation.
- Each data file cut short, damaged or removed after a clean stop, and a second server on the same data. It either refused to start or still had the buybacks and the last offer.
- `slow/largest.sh` with `STET_MEMORY=256M`, which settled in 0.44 s.

### For the owner to decide
README.md or NOTES.md already names each of these, so none counts as a bug. Each was seen, and could hurt someone. The worst is first.

1. **Finance can sell the shares of someone who hasn't joined.** It joined with Bob's invitation, and sold his 100 shares for $1 in all. Inviting him again got 409, so he can't get the account back.
2. **Without `TIME_ZONE`, unvested shares can be sold.** On January 8 in UTC, a `closes_at` written with +14:00 sold 100 shares that vest on January 9. `GET /me` then showed 0 vested and 100 sold. Should the setting be required?
3. **Under a floor, an offer that can never sell can all but stop a buyback.** With $10,000 and a `min_price` of 10, Bo offers 1 share at $10 and Cy 800 at $12. Both sell at $12, for $9,612. Add Ann's 2,000 at $4, all or nothing, which the budget can't buy at the floor. Now the price is $10, only Bo's share sells, and $10 is spent. This is NOTES.md's question 2. Always taking the best price from the floor up would avoid it.
4. **One share can shut out a large all-or-nothing offer.** With $1,000, one share at $1 displaces 1,000 at $1, and $1 is spent. An offer that itself sells nothing can shut one out too, as in NOTES.md's example with $130.
5. **One share can set everyone's price.** Ann offers 100 at $4, and Bo 1 at the `max_price` of $20. The company pays $2,020 for 101 shares, where 100 would have cost $400.
6. **Finance can learn a chosen person's lowest ask by buying one share.** With a personal limit of 1 for Ann and 0 for the other employee, the price was her $7.37.
7. **A mistyped grant can't be corrected once it's been sold from.** After 100 shares were sold from a grant of 48,000 that should have been 4,800, the correction got 409 `already_sold`, though 4,800 covers the sale.
8. **A floor can mean selling fewer shares, or none.** With $10,000 and a floor of $10, two offers of 1,000 at $4 sell 500 each (NOTES.md's question 1). A floor above the budget is accepted, and buys nothing.
9. **The log names whoever sends an offer of over 64 KiB,** with the route. An ordinary offer is far smaller.

Two more, which neither page names:
- **A finance account can't be removed.** Starting with a new `FINANCE_NAME` adds a second one, and the first keeps its access. That matters when the finance hire leaves.
- **A damaged `from` gives the first page again, with no error,** as the library intends. With the cursor's last character cut off, finance's list repeated seven sellers whom it had already listed. A script that pays from that list should check it against `spent`.

## 2027-01-08, at adfdf52 (where the review above didn't look)

**No bug found.**

### What was tried
All of this ran on the built server, except the changes to the clock, which were simulated.
- Accounts: 32 names in several scripts and cases, through inviting, joining, signing in and recovering. Odd and longest passwords, recovering finance's account, and a `FINANCE_NAME` that's an employee's. Odd grant names in the path.
- An upgrade from a build of the first release (4f2477e), with a closed, a canceled and a due buyback. It was killed at 40 moments as it started, and the offers, statements and sales always matched the old build's. The old build refused the newer data, and left it usable.
- A harder closing than `slow/largest.sh`: 2,000 sellers competing at 20,000 prices, and 100,000 lots. It took 0.67 s, and still finished when slowed to 22 s. It gave the same sales after each of 16 kills, and after running out of memory and restarting with more.
- Paging through 400 buybacks across restarts, and through three sales among 1,997 offers that sold nothing. No cursor named someone who hadn't sold.
- The log after an offer that was cut off, rate-limited, sent with odd headers or refused by a full disk. It never named the sender.
- The data reached through a link, and removed, moved, replaced or cut short while in use.
- 100 closing days in each of ten zones, against Python's. Only Casablanca's differed, and the built-in rules are the newer (2026f, against 2025b).
- A closing over a year away, a clock that jumps ahead and back, and README.md's example as written.

### For the owner to decide
Each was seen, and could hurt someone. None is in the list above, and the worst is first.

1. **Whoever learns a password can keep the account for good.** Someone with Ann's password changed it, which replaced her recovery code, and sold her 100 shares for $1 in all. Her code then got 403, and inviting her again got 409. No route can freeze the account. NOTES.md says that a new password replaces the code.
2. **A second account for someone who's locked out lets them sell the same shares twice.** NOTES.md says that they can't get back in, so finance's only remedy is a new name. Bo had sold 60 of his 100 shares. Finance entered the same grant for `bo2`, who sold all 100. Past sales can't be carried over, and the old grant can't be deleted, so finance has to allow for them by hand.
3. **A clock that runs ahead closes a buyback for good.** On March 1 the clock jumped 20 days, and was put right five seconds later. The buyback for March 20 stayed closed, and had sold 50 shares that vest on March 10. README.md's "never closes early" goes by the machine's clock, and doesn't say so.
4. **`/healthz` says `ok` while a closing is stuck, or nothing can be saved.** It did so with a full disk, with the data folder gone, and with the closing above at `STET_MEMORY=160M` (192M was enough). README.md says that such a closing waits. A monitor has to watch the log, or the buyback's `status`.
5. **A departure that's recorded late may not go in with its true date.** Di sold shares that vested on January 1, and finance then entered her last day as December 15. That got 409 `already_sold`, as NOTES.md says, so her grant goes on vesting until finance enters a false, later day.
6. **Swapping the data folder under a running server can lose a write that it confirmed.** A withdrawal sent just after the folder was replaced by a copy got 204, and the offer was back after a restart. From half a second after the swap, writes got 503. Stop the server before moving or restoring its data.
