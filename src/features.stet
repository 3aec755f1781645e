// Finds the features that always occur together, whose premiums no comparison could separate.
import ./apartments { Apartment }

pub spec fn always_together(apartments: [Apartment], a: Text, b: Text) -> Bool {
  every apartment in apartments { apartment.features.has(a) == apartment.features.has(b) }
}

pub spec fn occurs(apartments: [Apartment], name: Text) -> Bool {
  any apartment in apartments { apartment.features.has(name) }
}

// Every feature is in a group, and two are in the same one exactly when they're always together.
pub spec fn is_grouping(apartments: [Apartment], grouped: [List<Text>]) -> Bool {
  is_complete = every apartment in apartments {
    every name in apartment.features {
      any group in grouped { group.has(name) }
    }
  }

  // A row with no features would be charged to every apartment.
  is_real = every group in grouped {
    group.size > 0 and every name in group { occurs(apartments, name) }
  }

  is_complete and is_real and every i in 0..grouped.size {
    every j in 0..grouped.size {
      every a in grouped[i] {
        every b in grouped[j] { always_together(apartments, a, b) == (i == j) }
      }
    }
  }
}

// The groups, and the features in each, are in alphabetical order.
pub fn groups(apartments: [Apartment]) -> List<List<Text>> {
  claim is_grouping(apartments, result)

  var found = List<List<Text>>()
  for name in names(apartments) {
    invariant every group in found { group.size > 0 }

    invariant every group in found {
      every a in group { always_together(apartments, group[0], a) }
    }

    invariant every i in 0..found.size {
      every j in 0..i { not always_together(apartments, found[j][0], found[i][0]) }
    }

    if found.find_where(group => are_inseparable(apartments, group[0], name)) is some(at) {
      found[at].push(name)
    } else {
      found.push([name])
    }
  }

  found
}

// Every feature that any of the apartments has, in alphabetical order.
pub fn names(apartments: [Apartment]) -> List<Text> {
  claim every apartment in apartments {
    every name in apartment.features { result.has(name) }
  }

  claim every name in result { occurs(apartments, name) }

  var seen = Set<Text>()
  for apartment in apartments { seen.extend(apartment.features) }
  seen.keys().sorted()
}

pub fn are_inseparable(apartments: [Apartment], a: Text, b: Text) -> Bool {
  claim result == always_together(apartments, a, b)

  apartments.all(apartment => apartment.features.has(a) == apartment.features.has(b))
}
