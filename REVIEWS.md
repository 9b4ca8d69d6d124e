# Reviews

## 2027-01-08, at 7b9aa0e (after `min_price`)

**No bug found.**

### What was tried
All of this ran on the built server, except the expired invitation and the keyed sign-ins, which were simulated.
- 480 drawn buybacks, against a new model written from NOTES.md that tries every price. They had floors, minimums, ties, limits, departures, month ends, earlier sales and edits to grants, and a quarter were killed around closing. Every price, statement, allowance and page of sales agreed.
- Odd money, dates, names and queries, and misspelled or repeated fields. A billion shares, a price of a trillion, the year 9999, and the 2,001st employee.
- Strangers and colleagues on others' routes, and what the log and the pages' cursors give away. An `Idempotency-Key` repeated after a restart, shared by two callers, and sent with 150 sign-ins. An expired invitation.
- Offers racing the closing, buybacks opened at once, and two joins racing a new invitation.
- Each data file cut short, damaged or removed after a clean stop, and a second server on the same data. It either refused to start or still had the buybacks and the last offer.
- `slow/largest.sh` with `STET_MEMORY=256M`, which settled in 0.44 s.

### For the owner to decide
README.md or NOTES.md already names each of these, so none counts as a bug. Each was seen, and could hurt someone. The worst is first.

1. **Finance can sell the shares of someone who hasn't joined.** It joined with Bob's invitation, and sold his 100 shares for $1 in all. Inviting him again got 409, so he can't get the account back.
2. **Without `TIME_ZONE`, unvested shares can be sold.** On January 8 in UTC, a `closes_at` written with +14:00 sold 100 shares that vest on January 9. `GET /me` then showed 0 vested and 100 sold. Should the setting be required?
3. **Under a floor, an offer that can never sell can all but stop a buyback.** With $10,000 and a `min_price` of 10, Bo offers 1 share at $10 and Cy 800 at $12. Both sell at $12, for $9,612. Add Ann's 2,000 at $4, all or nothing, which the budget can't buy at the floor. Now the price is $10, only Bo's share sells, and $10 is spent. This is NOTES.md's question 2. Always taking the best price from the floor up would avoid it.
4. **One share can shut out a large all-or-nothing offer.** With $1,000, one share at $1 displaces 1,000 at $1, and $1 is spent. An offer that itself sells nothing can shut one out too, as in NOTES.md's example with $130.
5. **One share can set everyone's price.** Ann offers 100 at $4, and Bo 1 at the `max_price` of $20. The company pays $2,020 for 101 shares, where 100 would have cost $400.
6. **Finance can learn a chosen person's lowest ask by buying one share.** With a personal limit of 1 for Ann and 0 for the other employee, the price was her $7.37.
7. **A mistyped grant can't be corrected once it's been sold from.** After 100 shares were sold from a grant of 48,000 that should have been 4,800, the correction got 409 `already_sold`, though 4,800 covers the sale.
8. **A floor can mean selling fewer shares, or none.** With $10,000 and a floor of $10, two offers of 1,000 at $4 sell 500 each (NOTES.md's question 1). A floor above the budget is accepted, and buys nothing.
9. **The log names whoever sends an offer of over 64 KiB,** with the route. An ordinary offer is far smaller.

Two more, which neither page names:
- **A finance account can't be removed.** Starting with a new `FINANCE_NAME` adds a second one, and the first keeps its access. That matters when the finance hire leaves.
- **A damaged `from` gives the first page again, with no error,** as the library intends. With the cursor's last character cut off, finance's list repeated seven sellers whom it had already listed. A script that pays from that list should check it against `spent`.
