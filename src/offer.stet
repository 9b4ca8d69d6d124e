// What an employee is willing to sell, and at which prices. The routes are in offer_routes.stet.
import json { Json }
import ./amounts { max_shares, Money, PositiveMoney, PositiveShares, Shares }

pub const max_tiers = 10

// These shares are for sale at `price` or more, on top of those in the other tiers.
pub data Tier { price: PositiveMoney, shares: PositiveShares }

pub type Tiers = List<Tier> where 1 <= it.size <= max_tiers, "must have 1 to 10 tiers"

// The seller sells at least `minimum` shares, or none.
pub data Offer { tiers: Tiers, minimum: Shares = 0 }
  where minimum <= tiers.sum(tier => tier.shares) <= max_shares,
    "the tiers must add up to at least the minimum, and at most a billion shares"

pub Offer is Json

pub fn Offer.total_shares(self) -> Shares { @tiers.sum(tier => tier.shares) }

// The shares whose asking price is `price` or less.
pub fn Offer.shares_at(self, price: Money) -> Shares {
  claim result == @tiers.filter(tier => tier.price <= price).sum(tier => tier.shares)

  @tiers.sum(tier => if tier.price <= price { tier.shares } else { 0 })
}

// Whether the seller agreed to this sale: none of the shares is sold below its asking price, and
// there are at least their minimum, or none.
pub spec fn Offer.allows(self, shares: Int, price: Money) -> Bool {
  shares <= @tiers.filter(tier => tier.price <= price).sum(tier => tier.shares)
    and (shares == 0 or shares >= @minimum)
}

pub spec fn Offer.asks(self, price: Money) -> Bool {
  any tier in @tiers { tier.price == price }
}
