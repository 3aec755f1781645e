// States a price list as equations. The unknowns are each plan's base, each floor's premium and
// each feature group's premium. The lowest floor has no unknown, since its premium is 0 by
// definition, and nor has a group whose premium is fixed. By plan, there's also an unknown for how
// much more than the shared premium a plan charges for a group, and the plans with their own bands
// have their own unknowns for the floors.
import ./apartments { Apartment, Plan }
import ./bands { Bands }
import ./features
import ./fixed_premiums { Fixed }
import ./linear { Equation }
import ./modular { Residue }
import ./money { Money }
import ./tables { FeaturePremium, Tables }

// The floors that one set of bands has to cover. Their unknowns follow each other.
data Floors { list: List<Int>, first_unknown: Int }

// The apartments have to be in order of floor.
fn Floors.new(apartments: [Apartment], first_unknown: Int) -> Floors {
  claim every apartment in apartments { result.list.has(apartment.floor) }

  Floors { list: Set.of(apartments.map(each => each.floor)).keys(), first_unknown }
}

fn Floors.steps(self) -> Size { max(@list.size - 1, 0) }

fn Floors.unknowns(self, floor_index: Int) -> List<Int> {
  if floor_index == 0 { [] } else { [@first_unknown + floor_index - 1] }
}

fn Floors.same_band_equations(self) -> List<Equation> {
  List.filled_by(@steps(), below => Equation {
    plus: @unknowns(below + 1),
    minus: @unknowns(below),
  })
}

fn Floors.bands(self, amounts: [Money]) -> Bands {
  claim every floor in @list { result.covers(floor) }

  var floor_bands = Bands.new()
  for index, floor in @list {
    floor_bands.add_floor(floor, @unknowns(index).sum(unknown => amounts[unknown]))
  }

  floor_bands
}

fn Floors.amounts(self, bands: Bands) -> List<Money> {
  List.filled_by(@steps(), below => bands.premium_on(@list[below + 1]) - bands.premium_on(@list[0]))
}

pub type Model {
  pub readonly apartments: List<Apartment>,
  plans: List<Plan>,
  floors: Floors,
  pub readonly groups: List<List<Text>>,
  pub readonly fixed: List<Money?>,  // each group's premium, if it's fixed
  open_groups: List<Int>,            // the groups whose premiums have to be found
  // Amounts count in whole currency units if every price does, so that none is given cents.
  cents_per_unit: Int,
  // The position of each plan and group that could have an own premium, in order of precedence.
  own_premiums: Map<(Text, Int), Int> = Map(),
  own_floors: Map<Plan, Floors> = Map(),
}
  claim @fixed.size == @groups.size
  claim every index in @open_groups { 0 <= index < @fixed.size and @fixed[index] is none }
  // No plan can have its own premium in place of a fixed one.
  claim every key, _ in @own_premiums { @open_groups.has(key.1) }

pub fn Model.new(for_sale: [Apartment], fixed: [Fixed] = []) -> Model {
  claim features.is_grouping(for_sale, result.groups)
  claim every index, group in result.groups {
    result.fixed[index] == fixed_premiums.amount_for(group, fixed)
  }

  claim every apartment in for_sale {
    result.covers(apartment) and result.apartments.has(apartment)
  }

  claim result.is_all_shared()

  // Sorting keeps the order of the spreadsheet's rows from deciding any tie.
  sorted = for_sale.sorted_by(each => (each.floor, each.plan, each.features, each.price))
  plans = Set.of(sorted.map(each => each.plan)).keys().sorted()
  groups = features.groups(for_sale)
  amounts = groups.map(group => fixed_premiums.amount_for(group, fixed))
  Model {
    apartments: sorted,
    plans,
    floors: Floors.new(sorted, plans.size),
    groups,
    fixed: amounts,
    open_groups: List.filled_by(amounts.size, at => at).filter(at => amounts[at] is none),
    cents_per_unit: if sorted.all(each => each.price.units % 100 == 0) { 100 } else { 1 },
  }
}

// The same list, where any plan may have its own premiums, and these plans have their own bands.
pub fn Model.by_plan(self, with_own_bands: [Plan]) -> Model {
  claim result.groups == @groups and result.fixed == @fixed
  claim every apartment in @apartments {
    if @covers(apartment) { result.covers(apartment) }
  }

  sharing = @apartments.filter(each => not with_own_bands.has(each.plan))
  var model = Model {
    ..self,
    floors: Floors.new(sharing, @plans.size),
    own_premiums: Map(),
    own_floors: Map(),
  }

  for alike in @plans_by_precedence() {
    for index in @open_groups {
      // One odd price is simpler as an exception, and the base can hold what all of them have.
      if 1 < alike.count(each => each.features.has(@groups[index][0])) < alike.size {
        model.own_premiums[(alike[0].plan, index)] = model.own_premiums.size
      }
    }
  }

  plans = with_own_bands.sorted()
  for done, plan in plans {
    invariant every other in plans[..done] { model.own_floors.has(other) }
    invariant every each in @apartments {
      if model.own_floors.get(each.plan) is some(its) { its.list.has(each.floor) }
    }

    floors = Floors.new(@apartments.filter(each => each.plan == plan), model.unknowns())
    model.own_floors[plan] = floors
  }

  model
}

// Each plan's apartments. Where either of two plans could keep a shared amount, the earlier does.
pub fn Model.plans_by_precedence(self) -> List<List<Apartment>> {
  @apartments.group_by(each => each.plan).values().sorted_by(alike => (-alike.size, alike[0].plan))
}

pub spec fn Model.covers(self, apartment: Apartment) -> Bool {
  @plans.has(apartment.plan) and @floors_for(apartment.plan).list.has(apartment.floor)
}

pub spec fn Model.is_all_shared(self) -> Bool {
  @own_premiums.is_empty() and @own_floors.is_empty()
}

pub fn Model.unknowns(self) -> Size {
  @own_premium_unknown(@own_premiums.size) + @own_floors.values().sum(floors => floors.steps())
}

pub fn Model.has_own_bands(self, plan: Str) -> Bool { @own_floors.has(plan) }

fn Model.floors_for(self, plan: Str) -> read Floors { @own_floors.get(plan) else @floors }

fn Model.group_unknown(self, group_index: Int) -> Int {
  @plans.size + @floors.steps() + @open_groups.partition_point(open => open < group_index)
}

fn Model.own_premium_unknown(self, position: Int) -> Int { @group_unknown(@groups.size) + position }

// What's left of a price once its fixed premiums are taken off. It may be below zero.
fn Model.rest_of_price(self, apartment: Apartment) -> Int {
  var rest: Money = apartment.price
  for index, fixed in @fixed {
    if fixed is some(premium) and apartment.features.has(@groups[index][0]) { rest -= premium }
  }

  rest.units / @cents_per_unit
}

// For each apartment: its base and premiums add up to its price.
pub fn Model.price_equations(self) -> List<Equation> {
  @apartments.map(apartment => {
    floors = @floors_for(apartment.plan)
    var plus = floors.unknowns(floors.list.partition_point(floor => floor < apartment.floor))
    plus.push(@plans.partition_point(plan => plan < apartment.plan))
    for index in @open_groups {
      if not apartment.features.has(@groups[index][0]) { continue }
      plus.push(@group_unknown(index))
      if @own_premiums.get((apartment.plan, index)) is some(position) {
        plus.push(@own_premium_unknown(position))
      }
    }

    Equation { plus, target: modular.of(@rest_of_price(apartment)) }
  })
}

// For each floor but the lowest, in each set of bands: it's in the same band as the floor below.
pub fn Model.same_band_equations(self) -> List<Equation> {
  var equations = @floors.same_band_equations()
  for _, floors in @own_floors { equations.append(floors.same_band_equations()) }
  equations
}

// For each feature group that isn't fixed: it costs nothing.
pub fn Model.no_premium_equations(self) -> List<Equation> {
  @open_groups.map(index => Equation { plus: [@group_unknown(index)] })
}

// For each plan that could have its own premium for a group: it pays the shared one.
pub fn Model.shared_premium_equations(self) -> List<Equation> {
  List.filled_by(@own_premiums.size, at => Equation { plus: [@own_premium_unknown(at)] })
}

// A plan with its own bands may have just one apartment on each floor, so that any two differ in an
// amount that no other plan has. But most are in the same band as the next one up. So for each of
// them: the two differ by the shared premiums alone.
pub fn Model.next_floor_equations(self) -> List<Equation> {
  var equations = List<Equation>(), below = Map<Text, Equation>()
  if @own_floors.is_empty() { return equations }
  for index, price in @price_equations() {
    plan = @apartments[index].plan
    if not @has_own_bands(plan) { continue }
    shared = Equation { ..price, plus: price.plus.filter(each => each < @own_premium_unknown(0)) }
    if below.get(plan) is some(lower) { equations.push(shared.less(lower)) }
    below[plan] = shared
  }

  equations
}

// An amount beyond twice the top price is either absurd or a fraction in disguise. Fixed premiums
// can leave much more than that to make up, in either direction.
pub fn Model.largest_amount(self) -> Int {
  rests = @apartments.map(each => @rest_of_price(each))
  2 * (max(rests.max() else 0, 0) - min(rests.min() else 0, 0))
}

pub fn Model.without_absurd_amounts(self, values: [Residue]) -> List<Residue> {
  largest = @largest_amount()
  values.map(value => if modular.to_int(value).abs() <= largest { value } else { 0 })
}

// The tables have a row for each group, and every plan pays the premiums that are fixed.
pub spec fn Model.has_rows_in(self, tables: Tables) -> Bool {
  tables.extras.map(extra => extra.features) == @groups and every index, extra in tables.extras {
    if @fixed[index] is some(premium) { extra.premium == premium and extra.own.is_empty() }
  }
}

// The tables have those rows, and the plans and floors of this model's apartments.
pub spec fn Model.is_served_by(self, tables: Tables) -> Bool {
  @has_rows_in(tables) and every apartment in @apartments {
    if @covers(apartment) { tables.covers(apartment) }
  }
}

pub fn Model.tables(self, values: [Residue]) -> Tables {
  claim @has_rows_in(result)
  claim every apartment: Apartment {
    if @covers(apartment) { result.covers(apartment) }
  }

  claim if @is_all_shared() { result.is_all_shared() }

  amounts = values.map(value => Money.units(modular.to_int(value) * @cents_per_unit))
  var bases = Map<Text, Money>(), own_bands = Map<Plan, Bands>()
  for index, plan in @plans { bases[plan] = amounts[index] }
  for plan, floors in @own_floors {
    invariant every other, _ in own_bands { @own_floors.has(other) }
    invariant every other, its in @own_floors {
      _rest.has(other)
        or (own_bands.get(other) is some(bands) and every floor in its.list { bands.covers(floor) })
    }

    own_bands[plan] = floors.bands(amounts)
  }

  extras = List.filled_by(@groups.size, index => FeaturePremium {
    features: @groups[index],
    premium: @fixed[index] else amounts[@group_unknown(index)],
    own: @own_amounts(index, amounts),
    is_fixed: @fixed[index] is not none,
  })

  Tables { bases, bands: @floors.bands(amounts), own_bands, extras }
}

fn Model.own_amounts(self, group_index: Int, amounts: [Money]) -> Map<Plan, Money> {
  claim if @own_premiums.is_empty() or not @open_groups.has(group_index) { result.is_empty() }

  var own = Map<Plan, Money>()
  for plan in @plans {
    position = @own_premiums.get((plan, group_index)) else continue
    difference = amounts[@own_premium_unknown(position)]
    if difference != 0 {
      own[plan] = amounts[@group_unknown(group_index)] + difference
    }
  }

  own
}

// The values that stand for these tables, so that a search can go on from them. Their bands may
// reach further than the model's floors, and needn't start at 0.
pub fn Model.values(self, tables: Tables) -> List<Residue> {
  var amounts = @plans.map(plan => {
    tables.bases[plan] + tables.bands_for(plan).premium_on(@floors_for(plan).list[0])
  })

  amounts.append(@floors.amounts(tables.bands))
  amounts.append(@open_groups.map(index => tables.extras[index].premium))
  for (plan, index), _ in @own_premiums {
    amounts.push(tables.extras[index].premium_for(plan) - tables.extras[index].premium)
  }

  for plan, floors in @own_floors { amounts.append(floors.amounts(tables.bands_for(plan))) }
  @without_absurd_amounts(amounts.map(amount => modular.of(amount.units / @cents_per_unit)))
}
