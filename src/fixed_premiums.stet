// The premiums that the gallery already knows, which the rest of the pattern has to fit around.
import ./money { Money }

// This counts whole currency units, up to ten trillion either way.
pub type Amount = Int where -10_000_000_000_000 <= it <= 10_000_000_000_000

pub data Fixed { feature: Text, amount: Amount }

// Inseparable features share one premium, so fixing any of them fixes it for the whole group.
pub fn amount_for(group: [Text], fixed: [Fixed]) -> Money? {
  Money((try fixed.first_where(each => group.has(each.feature))).amount)
}
