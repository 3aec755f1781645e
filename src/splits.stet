// Finds where a new band could start inside a band, with other amounts moved to make up for it.
import ./bands { Band }
import ./breakdown { Breakdown, Component }
import ./linear { Vector }
import ./modular
import ./tables { BandSet, Users }

// The lowest floor of the new band that has a price that fits, and the amounts that would move.
pub data Split { floor: Int, moving: List<Component> }

// The lowest floor comes first.
pub fn find(prices: Breakdown, set: BandSet) -> List<Split> {
  set.bands.list.flat_map(band => splits_in(prices, band, set.users))
}

// The other amounts can make up for a new band if they can raise its prices by 1, and no others.
fn splits_in(prices: Breakdown, band: Band, users: Users) -> List<Split> {
  unknowns = prices.components.size
  inside = List
    .filled_by(prices.apartments.size, index => index)
    .filter(index => band.covers(prices.apartments[index].floor))
    .filter(index => users.has(prices.apartments[index].plan))
  by_floor = inside.group_by(index => prices.apartments[index].floor)
  floors = by_floor.keys().sorted()

  // The new band grows downward, a floor at a time, and the lowest floor stays in the old one.
  var rises = Vector.filled(prices.apartments.size, 0), rates = Vector.filled(unknowns, 0)
  var found = List<Split>()
  for at in reverse 1..floors.size {
    added = by_floor[floors[at]]
    for index in added {
      rises[index] = 1
      release = prices.releases.get(index) else continue
      slope = prices.equations[index].total(linear.dense(release, unknowns))
      linear.advance(edit rates, release, modular.divide(1, slope))
    }

    // This floor's own prices nearly always rule it out, which saves going through them all.
    if added.any(index => prices.equations[index].total(rates) != 1) { continue }
    if prices.equations.map(equation => equation.total(rates)) == rises {
      moving = List
        .filled_by(unknowns, unknown => unknown)
        .filter(unknown => rates[unknown] != 0)
        .map(unknown => prices.components[unknown])
      found.push(Split { floor: floors[at], moving })
    }
  }

  found.reversed()
}
