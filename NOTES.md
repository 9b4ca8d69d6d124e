# Notes

## Open questions
SPEC.md leaves these open. Each says what the program does today.

1. **Which one price?** The price that buys the most shares, and the lowest of those that tie. The
   usual tender rule, the lowest price that uses up the budget, can pay more for fewer shares: with
   $100, 99 shares offered at $1 and one at $50, it buys 2 shares at $50. This buys 99 at $1. So
   part of the budget can be left over while dearer offers go unsold.
2. **Who is cut back?** Everyone who asked the price or less, by the same proportion. Asking less
   than the price gives no priority.
3. **Who is dropped first, and what is "reconsidered"?** Offers are dropped one at a time, starting
   with the one whose minimum is the largest part of what it offers, until the remaining minimums are
   met. Each dropped offer is then tried again, last dropped first, and comes back if its
   proportional share meets its minimum. This starts afresh at every price. It doesn't search all
   combinations of all-or-nothing offers for the one that fills the budget best.
4. **Which grants do sold shares come from?** The grant whose vesting started first, then the next.
   Sellers can't choose, though it may matter for their tax.

## Rules that must always hold
1. Nobody sells a share for less than they asked for it.
2. Nobody sells shares that haven't vested by closing, or sells the same shares twice.
3. A seller with a minimum sells at least that many shares, or none.
4. The whole shares bought, times the one price, never exceed the budget.
5. When too many shares are offered, every seller is cut back in the same proportion, to within a
   share.
6. Nobody else can see or change my offer, not even finance, and it can't change after closing.
7. A buyback closes once. My statement never changes, and its grants add up to the shares I sold.
