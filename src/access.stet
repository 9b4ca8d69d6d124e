// Who may look inside a sealed row. The claim in main.stet says that there's no other way in.
import server/http { SignedIn, Staff }
import server/private_rows { Private }
import ./grants { Lot }
import ./settlement { Statement }
import ./state { SealedOffer }

pub fn read_own_offer(caller: SignedIn<Text>, stored: Private<SealedOffer>) -> SealedOffer? {
  claim (result is not none) == (stored.owner == caller.id)

  stored.read(private_rows.read_as(caller.id))
}

pub fn read_own_statement(caller: SignedIn<Text>, stored: Private<Statement>) -> Statement? {
  claim (result is not none) == (stored.owner == caller.id)

  stored.read(private_rows.read_as(caller.id))
}

// Finance has to pay for a sale, so it sees the lots. It doesn't see the outcome, or that someone
// who sold nothing made an offer.
pub fn read_sale(_: Staff<Text>, stored: Private<Statement>) -> List<Lot>? {
  claim if result is some(lots) { not lots.is_empty() }

  statement = try stored.read(private_rows.read_as(stored.owner))
  if statement.lots.is_empty() { none } else { statement.lots }
}
