# Notes

## Open questions
There are none.

## Rules that must always hold
1. **The price.** Everyone who sells in a buyback is paid the same price. It's never less than they
   asked or than any `min_price`, and never more than any `max_price`, which every new buyback has.
   No allowed price would have bought more shares.
2. **The budget.** The whole shares bought, times that price, never exceed the budget.
3. **Minimums.** A seller with a minimum sells at least that many shares, or none.
4. **The cutback.** When too many shares are offered, every seller is cut back in the same proportion,
   to within a share.
5. **Vesting and past sales.** Nobody sells shares that haven't vested by the closing day, which is the
   day in the company's time zone if it has one. Nothing vests after someone's last day. No correction
   or departure changes a past sale or unvests what's been sold, and nobody sells the same shares twice.
6. **Allowances.** Nobody sells more than their allowance at closing.
7. **Secrecy.** Nobody else can see or change my offer, not even finance, and no limit, departure or
   allowance tells them whether I've made one. README.md says where that stops.
8. **Closing.** A buyback closes once. After that my offer and my statement never change, and the
   statement's grants add up to the shares I sold.
9. **My account.** Once I've joined, nobody gets into my account without my password or my latest
   recovery code, not even finance.
10. **Finance's account.** Once another finance account has taken over, the old one can't read or
    change anything.

## Other rules

### The auction
- Part of the budget can be left over while dearer offers go unsold, if their price would buy no more.
- `min_price` itself can be the price, even if nobody asked it. The cutback, the minimums and the
  outcomes are all judged at the price that's paid. If no allowed price buys anything, there's no price.
- A buyback that an earlier release saved without a `max_price` has no cap on its price.
- Everyone who asked the price or less is cut back alike. Asking less gives no priority.
- Offers are dropped one at a time, starting with the one whose minimum is the largest part of what
  it offers, until the remaining minimums are met. Each dropped offer is then tried again, last
  dropped first, and comes back if its proportional share meets its minimum. This starts afresh at
  every price.
- There's no search for the all-or-nothing offers that fill the budget best. So with $1,000, one
  share offered at $1 displaces an all-or-nothing 1,000 at $1, and $1 is spent.
- A minimum is judged on the exact proportional share, before odd shares are handed out. Those go to
  the largest remainders.
- A tie, in rounding or in dropping, favors the offer that was saved first. Replacing an offer saves
  it anew.

### Buybacks and offers
- One buyback is open at a time. If the server is down at closing, it settles when the server starts.
- A `min_price` is above 0 and at most `max_price`, and a null counts as left out. It may be more than
  the budget, and then nothing is bought. An offer may ask less.
- After its closing time a buyback can't be canceled, even while it waits for the memory or disk that
  it needs. Finance can still correct grants and departures meanwhile, but not personal limits.
- An offer is refused if it has a price above `max_price`, more shares than will be vested and unsold
  at closing, or more than the allowance (`over_limit`), in that order. Its tiers are kept as they
  were sent, and its owner can still read it once the buyback has ended.
- The closing works out each allowance afresh. If one has fallen, the offer stays as it was saved, its
  dearest tiers go short, and its minimum still applies. The price and the cutback count only shares
  within allowances.
- A seller who has vested, unsold shares but an allowance of 0 gets `not_allowed`, whatever they
  asked, unless nothing was bought at all.
- An employee may send 100 offer writes a day that have an `Idempotency-Key`, counting repeats and
  refusals, and further ones get 429. A write without that header has no such limit.

### Limits and allowances
- A person's allowance is the tightest of these, and `limited_by` names it. Each counts as at least
  0, and a tie goes to the first.
  - `vesting`: what's vested and unsold on the closing day.
  - `left`: nothing, if `leavers_may_sell` is false and their `left_on` is before the closing day.
  - `hold`: what had vested `hold_months` before the closing day, or by the last day of a month that's
    too short, and is unsold. Earlier sales took each grant's earliest shares.
  - `personal`: their personal limit in this buyback, in place of the next two. It lifts nothing else.
  - `max_shares`: the most that one person sells in this buyback.
  - `max_percent`: that part of all that they've vested by the closing day, rounded down once, less
    all that they've sold.
- A buyback shows just the limits that it was opened with, even a `hold_months` of 0 or a
  `leavers_may_sell` of true. A null counts as left out.
- Allowances are shown, and personal limits changed, only while the buyback is open. Deleting a limit
  or a departure that isn't there gets 404.
- Finance's list and its total count every employee, even one who hasn't joined yet.

### Grants
- Shares that vest on the closing day can be sold, and so can be offered beforehand.
- A zone's name is case-sensitive, and an empty `TIME_ZONE` counts as not set. A closing day after
  the year 9999 counts as 9999-12-31.
- A grant vests on monthly anniversaries of its start, or on the last day of a month that's too
  short. Fractions of a share round down until the last step, which vests the rest.
- The oldest grant is the one whose vesting started first, and sellers can't choose another. Grants
  that start on the same day are sold in the byte order of their names, so `B` comes before `a10`, and
  that before `a9`. Under a hold, each gives only the shares that have been held that long.
- A corrected grant has to have vested what was sold from it by today, or by an earlier `left_on`, and
  otherwise that gets 409 `already_sold`. Those shares needn't have vested by the day of their sale. If
  only `stops_on` changes, or nothing does, it's enough that they vest in the end.
- Allowances and later closings use a correction, including the grant's place as older or newer.
- `left_on` may be in the future. Each of that person's grants, even one that's added later, stops
  vesting at the earlier of that and its own `stops_on`. Shares that vest on that day count. `stops_on`
  alone doesn't make someone a leaver.
- A `left_on` that would unvest sold shares in any one grant gets 409 `already_sold`.
- The quotas are 2,000 employees, 50 grants each, a billion shares in a grant or an offer, a hundred
  years in a schedule, and a trillion in a budget or a price.

### Lists
- A bad `limit` gets 400 ahead of any 404 or 409, but a bad `from` only after those. Each buyback's
  sales are a list of their own, and so are its allowances.
- A `next` doesn't expire, but one that came from a release that didn't check them gets 400.

### Accounts
- Someone who has left keeps their account, and can still sell what they vested, unless the buyback's
  `leavers_may_sell` is false.
- The finance account has no grants, and can't make offers.
- Signing in to a finance account that's shut out gets 403 `shut_out`, and recovering it gets 403
  `bad_code`. Its recovery code works again once it's named again.
- If a takeover by an existing finance account can't be saved, as on a full disk, the server doesn't
  start. A new name that can't be saved is one that can't be added, so the old account still works.
- An invitation's code works once, for a week. A recovery code doesn't expire.
- Recovering changes nothing but the password, the code and the sessions. If its reply is lost, a
  repeat gets 403, even with an `Idempotency-Key`, but the new password works.
- A wrong name or code gets 403 `bad_code`, whatever the new password is. A password that's refused
  leaves the code usable, and so do wrong guesses.
- An address may try to recover 30 times at once, and then once a second. Past that it gets 429, even
  with the right code, so someone who keeps guessing holds up others at their address.
