// Finds the features that always occur together, whose premiums no comparison could separate.
import ./apartments { Apartment }

pub spec fn always_together(apartments: [Apartment], a: Text, b: Text) -> Bool {
  every apartment in apartments { apartment.features.has(a) == apartment.features.has(b) }
}

// Puts each feature in a group with those that exactly the same apartments have.
pub fn groups(apartments: [Apartment]) -> List<List<Text>> {
  claim every apartment in apartments {
    every name in apartment.features {
      any group in result { group.has(name) }
    }
  }

  claim every i in 0..result.size {
    every j in 0..result.size {
      every a in result[i] {
        every b in result[j] { always_together(apartments, a, b) == (i == j) }
      }
    }
  }

  var found = List<List<Text>>()
  for name in names(apartments) {
    if found.find_where(group => are_inseparable(apartments, group[0], name)) is some(at) {
      found[at].push(name)
    } else {
      found.push([name])
    }
  }

  found
}

// Every feature that any of the apartments has, in alphabetical order.
pub fn names(apartments: [Apartment]) -> List<Text> {
  claim every apartment in apartments {
    every name in apartment.features { result.has(name) }
  }

  var seen = Set<Text>()
  for apartment in apartments { seen.extend(apartment.features) }
  seen.keys().sorted()
}

fn are_inseparable(apartments: [Apartment], a: Text, b: Text) -> Bool {
  claim result == always_together(apartments, a, b)

  apartments.all(apartment => apartment.features.has(a) == apartment.features.has(b))
}
