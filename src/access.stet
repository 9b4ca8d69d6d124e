// Who may look inside a sealed row. The claim in main.stet says that there's no other way in.
import server/http { SignedIn }
import server/private_rows { Private }
import ./state { SealedOffer }

pub fn read_own_offer(caller: SignedIn<Text>, stored: Private<SealedOffer>) -> SealedOffer? {
  claim (result is not none) == (stored.owner == caller.id)

  stored.read(private_rows.read_as(caller.id))
}
