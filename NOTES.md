# Notes

## Open questions
SPEC.md leaves these open. Each says what the program does today.

1. **Which one price?** The price that buys the most shares, and the lowest of those that tie. The
   usual tender rule, the lowest price that uses up the budget, can pay more for fewer shares: with
   $100, 99 shares offered at $1 and one at $50, it buys 2 shares at $50. This buys 99 at $1. So
   part of the budget can be left over while dearer offers go unsold. But while there's money to
   spare, one share can set the price for everyone, up to `max_price`.
2. **Who is cut back?** Everyone who asked the price or less, by the same proportion. Asking less
   than the price gives no priority.
3. **Who is dropped first, and what is "reconsidered"?** Offers are dropped one at a time, starting
   with the one whose minimum is the largest part of what it offers, until the remaining minimums are
   met. Each dropped offer is then tried again, last dropped first, and comes back if its
   proportional share meets its minimum. This starts afresh at every price. It doesn't search all
   combinations of all-or-nothing offers for the one that fills the budget best. So with $1,000, one
   share offered at $1 displaces an all-or-nothing 1,000 at $1, and $1 is spent.
4. **Which grants do sold shares come from?** The grant whose vesting started first, then the next.
   Sellers can't choose, though it may matter for their tax.
5. **What if an employee forgets their password?** There's no reset. The service sends no mail, and a
   reset by finance would let finance read that employee's offers. They can't sell again from that
   account, or withdraw an offer that they've made.
6. **Who hands an employee their invitation?** Finance does, so it sees the code. It could join as
   that employee and sell their shares, and the service couldn't tell. The employee would find the
   code used, and couldn't get the account back. They might not even notice, if finance handed them
   the code of a second account with a name that looks the same. Closing that gap takes a way to
   reach employees that finance doesn't control, such as mail or the company's sign-in.
7. **May an offer that sells nothing move the price?** It can, because of 1 and 3. With $130, Bo's
   100 shares at $1, all or nothing, beat Cy's 65 at $2. If Ann first offers 60 at $1, all or nothing,
   she displaces Bo at $1, so $2 buys the most, and only Cy sells. Bo can then tell that someone else
   made an offer.
8. **May a buyback that can't be settled be called off?** No. After its closing time it waits for
   the memory or disk that it needs, and finance can still correct grants meanwhile. Letting finance
   cancel would free the next buyback, but sellers could no longer count on a closing being final.

## Rules that must always hold
1. Nobody sells a share for less than they asked for it.
2. Nobody sells shares that haven't vested by closing, or sells the same shares twice.
3. A seller with a minimum sells at least that many shares, or none.
4. The whole shares bought, times the one price, never exceed the budget.
5. When too many shares are offered, every seller is cut back in the same proportion, to within a
   share.
6. Nobody else can see or change my offer, not even finance, and it can't change after closing.
   Open questions 6 and 7 say where that stops today.
7. A buyback closes once. My statement never changes, and its grants add up to the shares I sold.
8. With a company time zone, I never sell shares that vest after the closing day there.
9. No new buyback pays more for a share than finance said it would.

## Other rules
- Shares that vest on the closing day can be sold, and so can be offered beforehand.
- A zone's name is case-sensitive, and an empty `TIME_ZONE` counts as not set. A closing day after
  the year 9999 counts as 9999-12-31.
- A grant vests on monthly anniversaries of its start, or on the last day of a month that's too
  short. Fractions of a share round down until the last step, which vests the rest.
- An offer is refused if it has more shares than will be vested and unsold at closing, or a price
  above `max_price`. If finance then reduces a grant, the dearest tiers go short, and the minimum
  still applies.
- A buyback that an earlier release saved without a `max_price` has no cap on its price.
- A minimum is judged on the exact proportional share, before odd shares are handed out. Those go to
  the largest remainders.
- A tie, in rounding or in dropping, favors the offer that was saved first. Replacing an offer saves
  it anew. Grants that start on the same day are sold in the order of their names.
- One buyback is open at a time. Its terms can't be edited, but finance can cancel it before closing.
  It can't be closed early. If the server is down at closing, it settles when the server starts.
- Offers stay sealed after closing too. Everyone learns the price, and finance learns who sold what.
- Once shares have been sold from a grant, it can't be deleted. Only its `stops_on` can change, and
  not so as to unvest those shares.
- Someone who has left keeps their account, and can still sell what they vested.
- The finance account has no grants, and can't make offers.
- An invitation's code works once, for a week. Inviting the same name again replaces an unused code.
- An employee may send 100 offer writes a day that have an `Idempotency-Key`, counting repeats and
  refusals, and further ones get 429. A write without that header has no such limit.
- The quotas are 2,000 employees, 50 grants each, a billion shares in a grant or an offer, a hundred
  years in a schedule, and a trillion in a budget or a price.
