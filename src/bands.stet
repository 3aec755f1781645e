// Floor bands. Only this module can build them, so they can't be made to overlap.
import ./money { Money }

pub data Band { from: Int, to: Int, premium: Money }

pub fn Band.covers(self, floor: Int) -> Bool { @from <= floor <= @to }

pub fn Band.name(self) -> Text {
  if @from == @to { "{@from}" } else { "{@from} to {@to}" }
}

pub type Bands { pub readonly list: List<Band> = [] }
  claim every band in @list { band.from <= band.to }
  // No floor is in two bands.
  claim every upper in 0..@list.size {
    every lower in 0..upper { @list[lower].to < @list[upper].from }
  }
  // There are no gaps, and a band only ends where the premium changes.
  claim every i in 1..@list.size {
    @list[i].from == @list[i - 1].to + 1 and @list[i].premium != @list[i - 1].premium
  }

pub spec fn Bands.covers(self, floor: Int) -> Bool {
  any band in @list { band.from <= floor <= band.to }
}

spec fn Bands.charges(self, floor: Int, premium: Money) -> Bool {
  any band in @list { band.from <= floor <= band.to and band.premium == premium }
}

pub fn Bands.new() -> Bands { Bands {} }

// Adds a floor above all the others. Any floors that are skipped join the band below them.
pub fn Bands.add_floor(edit self, floor: Int, premium: Money) {
  require @list.is_empty() or @list[@list.size - 1].to < floor
  claim @charges(floor, premium)
  claim every band in old @list {
    every below in band.from..=band.to { @charges(below, band.premium) }
  }

  if not @list.is_empty() {
    top = @list.size - 1
    if @list[top].premium == premium {
      @list[top].to = floor
      return
    }

    @list[top].to = floor - 1
  }

  @list.push(Band { from: floor, to: floor, premium })
}

pub fn Bands.premium_at(self, floor: Int) -> Money? {
  claim (result is none) == every band in @list { floor < band.from or floor > band.to }
  claim every band in @list {
    if band.from <= floor <= band.to { result == band.premium }
  }

  @list.first_where(band => band.covers(floor))?.premium
}

// The premium of a floor that's known to be covered.
pub fn Bands.premium_on(self, floor: Int) -> Money {
  @premium_at(floor) else panic("the bands cover the floor")
}

// Carries these bands on, by the other's rises and drops, to any floors that only it reaches.
pub fn Bands.extended_like(self, other: Bands) -> Bands {
  bottom = @list.first() else return other
  top = @list[@list.size - 1]
  below = other.list.filter(band => band.from < bottom.from)
  above = other.list.filter(band => band.to > top.to)
  var longer = Bands.new()
  for band in below {
    longer.add_floor(band.from, bottom.premium + band.premium - below[below.size - 1].premium)
  }

  for band in @list { longer.add_band(band) }
  for band in above {
    premium = top.premium + band.premium - above[0].premium
    longer.add_band(Band { from: max(band.from, top.to + 1), to: band.to, premium })
  }

  longer
}

fn Bands.add_band(edit self, band: Band) {
  @add_floor(band.from, band.premium)
  if band.to > band.from { @add_floor(band.to, band.premium) }
}

test "floors with one premium share a band, and skipped floors join the band below" {
  var bands = Bands.new()
  for (floor, premium) in [(-1, 0), (2, 0), (5, 10), (6, 10), (7, 0)] {
    bands.add_floor(floor, Money(premium))
  }

  expect bands.list.map(band => (band.from, band.to)) == [(-1, 4), (5, 6), (7, 7)]
  expect bands.premium_at(4) == 0 and bands.premium_at(5) == 10
  expect bands.premium_at(each(-2, 8)) is none
}

test "bands are carried on at both ends, and keep their own premiums" {
  var short = Bands.new(), long = Bands.new()
  for (floor, premium) in [(4, 0), (5, 10)] { short.add_floor(floor, Money(premium)) }
  for (floor, premium) in [(1, 0), (3, 7), (5, 50), (8, 52), (9, 52)] {
    long.add_floor(floor, Money(premium))
  }

  expect short.extended_like(long).list.map(band => "{band.name()}: {money.plain(band.premium)}")
    == ["1 to 2: -7", "3 to 4: 0", "5 to 7: 10", "8 to 9: 12"]
  expect long.extended_like(short) == long and Bands.new().extended_like(long) == long
}
