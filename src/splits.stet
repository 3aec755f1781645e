// Finds where a new band could start inside a band, with other amounts moved to make up for it.
import ./apartments { Apartment }
import ./bands { Band }
import ./linear { Direction, Equation, Vector }
import ./modular
import ./tables { BandSet, Users }

// The lowest floor of the new band that has a price that fits, and the unknowns that would move.
pub data Split { floor: Int, moving: List<Int> }

// The apartments whose prices fit, and the amounts that add up to each one's price.
pub data Evidence {
  apartments: List<Apartment>,
  equations: List<Equation>,
  unknowns: Size,
  // Some of the prices are enough to fix the amounts. By index, each of those has a way to move the
  // amounts that changes it and none of the rest of them.
  releases: Map<Int, Direction>,
}

// The lowest floor comes first.
pub fn Evidence.splits(self, set: BandSet) -> List<Split> {
  set.bands.list.flat_map(band => @splits_in(band, set.users))
}

// The other amounts can make up for a new band if they can raise its prices by 1, and no others.
fn Evidence.splits_in(self, band: Band, users: Users) -> List<Split> {
  inside = List
    .filled_by(@apartments.size, index => index)
    .filter(index => band.covers(@apartments[index].floor) and users.has(@apartments[index].plan))
  by_floor = inside.group_by(index => @apartments[index].floor)
  floors = by_floor.keys().sorted()

  // The new band grows downward, a floor at a time, and the lowest floor stays in the old one.
  var rises = Vector.filled(@apartments.size, 0), rates = Vector.filled(@unknowns, 0)
  var found = List<Split>()
  for at in reverse 1..floors.size {
    added = by_floor[floors[at]]
    for index in added {
      rises[index] = 1
      release = @releases.get(index) else continue
      slope = @equations[index].total(linear.dense(release, @unknowns))
      linear.advance(edit rates, release, modular.divide(1, slope))
    }

    // This floor's own prices nearly always rule it out, which saves going through them all.
    if added.any(index => @equations[index].total(rates) != 1) { continue }
    if @equations.map(equation => equation.total(rates)) == rises {
      moving = List.filled_by(@unknowns, unknown => unknown).filter(unknown => rates[unknown] != 0)
      found.push(Split { floor: floors[at], moving })
    }
  }

  found.reversed()
}
