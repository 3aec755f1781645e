// The sales system's tables, and how it builds a price from them.
import ./apartments { Apartment, Plan, have_no_semicolon }
import ./bands { Bands }
import ./money { Money }

// Several features in one row are inseparable, and their premium is charged once.
pub data FeaturePremium {
  features: List<Text>,
  premium: Money,
  own: Map<Plan, Money> = Map(),  // These plans pay their own premium in place of the shared one.
  is_fixed: Bool = false,         // The premium was given, and not inferred.
}

pub data Tables {
  bases: Map<Text, Money>,
  bands: Bands,
  own_bands: Map<Plan, Bands> = Map(),  // These plans use none of the shared bands.
  extras: List<FeaturePremium>,
}

pub fn Tables.bands_for(self, plan: Str) -> read Bands { @own_bands.get(plan) else @bands }

pub fn FeaturePremium.premium_for(self, plan: Str) -> Money { @own.get(plan) else @premium }

pub spec fn Tables.covers(self, apartment: Apartment) -> Bool {
  @bases.has(apartment.plan) and @bands_for(apartment.plan).covers(apartment.floor)
}

// Each row's features can be told apart once they're joined into one cell.
pub spec fn has_plain_names(extras: [FeaturePremium]) -> Bool {
  every extra in extras {
    extra.features.size > 0 and have_no_semicolon(extra.features)
  }
}

// No feature is in two groups.
pub spec fn are_disjoint(extras: [FeaturePremium]) -> Bool {
  every i, a in extras {
    every j, b in extras {
      i == j or every name in a.features { not b.features.has(name) }
    }
  }
}

pub spec fn Tables.is_all_shared(self) -> Bool {
  @own_bands.is_empty() and every extra in @extras { extra.own.is_empty() }
}

// Each row is charged once, to an apartment that has all of its features.
pub spec fn cents_for_features(extras: [FeaturePremium], apartment: Apartment) -> Int {
  extras.sum(extra => {
    if every name in extra.features { apartment.features.has(name) } {
      (extra.own.get(apartment.plan) else extra.premium).units
    } else {
      0
    }
  })
}

// The apartment's base, floor premium and feature premiums add up to its listed price.
pub spec fn Tables.adds_up(self, apartment: Apartment) -> Bool {
  @bases.get(apartment.plan) is some(base) and any band in @bands_for(apartment.plan).list {
    band.from <= apartment.floor <= band.to
      and base.units + band.premium.units + cents_for_features(@extras, apartment)
        == apartment.price.units
  }
}

// Returns none if the tables don't have the apartment's plan or floor.
pub fn Tables.price(self, apartment: Apartment) -> Money? {
  claim (result is none) == (not @covers(apartment))
  claim (result == apartment.price) == @adds_up(apartment)
  claim if result is some(price) {
    every band in @bands_for(apartment.plan).list {
      if band.from <= apartment.floor <= band.to {
        price.units
          == @bases[apartment.plan].units
            + band.premium.units
            + cents_for_features(@extras, apartment)
      }
    }
  }

  base = try @bases.get(apartment.plan)
  floor_premium = try @bands_for(apartment.plan).premium_at(apartment.floor)
  base + floor_premium + @extras.sum(extra => extra.charge_for(apartment))
}

pub spec fn Tables.miss_count(self, apartments: [Apartment]) -> Int {
  apartments.count(each => not @adds_up(each))
}

pub fn Tables.misses(self, apartments: [Apartment]) -> Int {
  claim result == @miss_count(apartments)

  apartments.count(each => @price(each) != each.price)
}

pub fn FeaturePremium.applies_to(self, apartment: Apartment) -> Bool {
  @features.all(feature => apartment.features.has(feature))
}

fn FeaturePremium.charge_for(self, apartment: Apartment) -> Money {
  if @applies_to(apartment) { @premium_for(apartment.plan) } else { 0 }
}

pub fn FeaturePremium.name(self) -> Text { @features.join(" + ") }

// The plans that an amount is for.
pub type Users = all_but(Set<Plan>) | only(Plan)

pub fn Users.has(self, plan: Str) -> Bool {
  match self {
    :all_but(others) => not others.has(plan)
    :only(owner) => plan == owner
  }
}

// Names an amount as the report does, as in "sea (plan B)".
pub fn Users.label(self, name: Str) -> Text {
  if self is :only(plan) { "{name} (plan {plan})" } else { name }
}

pub data BandSet { bands: Bands, users: Users }

// The shared bands, and then each plan's own.
pub fn Tables.band_sets(self) -> List<BandSet> {
  [BandSet { bands: @bands, users: :all_but(Set.of(@own_bands.keys())) }]
    + @own_bands.map((plan, bands) => BandSet { bands, users: :only(plan) })
}

pub data PremiumRow { extra: FeaturePremium, premium: Money, users: Users }

// Each shared premium, followed by the plans' own for the same features.
pub fn Tables.premium_rows(self) -> List<PremiumRow> {
  @extras.flat_map(extra => {
    [PremiumRow { extra, premium: extra.premium, users: :all_but(Set.of(extra.own.keys())) }]
      + extra.own.map((plan, premium) => PremiumRow { extra, premium, users: :only(plan) })
  })
}

pub fn PremiumRow.applies_to(self, apartment: Apartment) -> Bool {
  @extra.applies_to(apartment) and @users.has(apartment.plan)
}

pub fn PremiumRow.name(self) -> Text { @users.label(@extra.name()) }
