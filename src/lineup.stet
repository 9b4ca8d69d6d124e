// Tells how many shares `allocate` would sell as the offers grow, without sorting them each time.
part of cutback

data Place { strictness: Int, seller: Int, supply: Supply }

// The sellable offers among `supplies`, in the order that `allocate` considers them.
pub type Lineup { places: List<Place>, pub readonly supplies: ProofOnly<List<Supply>> }
  claim is_ranking(@places.map(place => place.seller), @supplies)
  claim every place in @places { place.is_among(@supplies) }

spec fn Place.is_among(self, supplies: [Supply]) -> Bool {
  supplies.get(@seller) == some(@supply)
    and @supply.is_sellable()
    and @strictness == @supply.strictness()
}

pub fn Lineup.new(supplies: [Supply]) -> Lineup {
  require supplies.size <= max_sellers
  claim result.supplies == supplies

  places = laxest_first(supplies).map(seller => {
    Place { strictness: supplies[seller].strictness(), seller, supply: supplies[seller] }
  })

  Lineup { places, supplies: proof_only(supplies) }
}

// Adds a seller's offer, in place of any that they had.
pub fn Lineup.put(edit self, seller: Int, supply: Supply) {
  proved require 0 <= seller < @supplies.size
  claim @supplies == (old @supplies).with_item_at(seller, supply)

  @remove(seller)
  @supplies = proof_only(@supplies.with_item_at(seller, supply))
  if not supply.is_sellable() { return }

  strictness = supply.strictness()
  at = @places.partition_point(place => (place.strictness, place.seller) < (strictness, seller))

  // The search finds the new place's neighbors, and the order of the rest follows from those.
  spec others = @places.map(place => place.seller)
  prove is_in_order(others, @supplies)
  prove at == 0 or is_ahead(others[at - 1], seller, @supplies)
  proof insertion_keeps_order(others, at, seller, @supplies)
  @places.insert(at, Place { strictness, seller, supply })
  prove @places.map(place => place.seller) == others[..at] + [seller] + others[at..]
}

fn Lineup.remove(edit self, seller: Int) {
  proved require 0 <= seller < @supplies.size
  claim @supplies == (old @supplies).with_item_at(seller, Supply { shares: 0, minimum: 0 })
  claim every place in @places { place.seller != seller }

  spec order = @places.map(place => place.seller)
  if @places.find_where(place => place.seller == seller) is some(at) {
    _ = @places.remove(at)
    prove @places.map(place => place.seller) == order.without(at)
  }

  @supplies = proof_only(@supplies.with_item_at(seller, Supply { shares: 0, minimum: 0 }))
}

pub fn Lineup.shares_bought(self, limit: Int) -> Int {
  proved require @supplies.size <= max_sellers
  claim result == shares_bought(@supplies, limit)
  claim never panics

  spec order = @places.map(place => place.seller)
  proof ranking_is_unique(order, @supplies)

  var total = 0
  for place in @places {
    if place.supply.survives(total + place.supply.shares, limit) { total += place.supply.shares }
  }

  min(total, limit)
}
