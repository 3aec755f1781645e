fn having(features: [Text]) -> Apartment { Apartment { floor: 1, plan: "A", features, price: 1 } }

test "features share a group only if neither is ever seen without the other" {
  apartments = [having(["sea", "corner", "deck"]), having(["corner", "sea"]), having(["park"])]
  expect groups(apartments) == [["corner", "sea"], ["deck"], ["park"]]
  expect groups([having([])]).is_empty()
}
