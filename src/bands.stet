// Floor bands. Only this module can build them, so they can't be made to overlap.
import ./money { Money }

pub data Band { from: Int, to: Int, premium: Money }

pub fn Band.covers(self, floor: Int) -> Bool { @from <= floor <= @to }

pub fn Band.name(self) -> Text {
  if @from == @to { "{@from}" } else { "{@from} to {@to}" }
}

pub type Bands { pub readonly list: List<Band> = [] }
  claim every band in @list { band.from <= band.to }
  // No floor is in two bands.
  claim every upper in 0..@list.size {
    every lower in 0..upper { @list[lower].to < @list[upper].from }
  }
  // There are no gaps, and a band only ends where the premium changes.
  claim every i in 1..@list.size {
    @list[i].from == @list[i - 1].to + 1 and @list[i].premium != @list[i - 1].premium
  }

pub spec fn Bands.covers(self, floor: Int) -> Bool {
  any band in @list { band.from <= floor <= band.to }
}

spec fn Bands.charges(self, floor: Int, premium: Money) -> Bool {
  any band in @list { band.from <= floor <= band.to and band.premium == premium }
}

pub fn Bands.new() -> Bands { Bands {} }

// Adds a floor above all the others. Any floors that are skipped join the band below them.
pub fn Bands.add_floor(edit self, floor: Int, premium: Money) {
  require @list.is_empty() or @list[@list.size - 1].to < floor
  claim @charges(floor, premium)
  claim every band in old @list {
    every below in band.from..=band.to { @charges(below, band.premium) }
  }

  if not @list.is_empty() {
    top = @list.size - 1
    if @list[top].premium == premium {
      @list[top].to = floor
      return
    }

    @list[top].to = floor - 1
  }

  @list.push(Band { from: floor, to: floor, premium })
}

pub fn Bands.premium_at(self, floor: Int) -> Money? {
  claim (result is none) == every band in @list { floor < band.from or floor > band.to }
  claim every band in @list {
    if band.from <= floor <= band.to { result == band.premium }
  }

  @list.first_where(band => band.covers(floor))?.premium
}

test "floors with one premium share a band, and skipped floors join the band below" {
  var bands = Bands.new()
  for (floor, premium) in [(-1, 0), (2, 0), (5, 10), (6, 10), (7, 0)] {
    bands.add_floor(floor, Money(premium))
  }

  expect bands.list.map(band => (band.from, band.to)) == [(-1, 4), (5, 6), (7, 7)]
  expect bands.premium_at(4) == 0 and bands.premium_at(5) == 10
  expect bands.premium_at(each(-2, 8)) is none
}
