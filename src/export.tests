import ./infer
import ./sheet

test "saves cents, discounts, basements and awkward names exactly" {
  list = sheet.parse("""
    unit,floor,plan,features,price,status
    a,-2,"=1+1, ""L"" west",,100.05,
    b,-2,"=1+1, ""L"" west","6"" Step",99.55,
    c,0,"=1+1, ""L"" west",,110.05,
    "d
    e",7,B,,0.10,sold
    """).list

  saved = files(list, infer.recast(list), "a report", has_plans: false)
  expect saved.map(file => (file.name, file.contents)) == [
    ("base_prices.csv", "plan,base_price\n\"=1+1, \"\"L\"\" west\",100.05\n"),
    ("floor_bands.csv", "from_floor,to_floor,premium\n-2,-1,0\n0,0,10\n"),
    ("feature_premiums.csv", "features,premium\n\"6\"\" step\",-0.50\n"),
    ("overrides.csv", "unit,price,reason\n\"d\ne\",0.10,sold\n"),
    ("report.txt", "a report"),
  ]
}

test "by plan, own amounts follow the shared ones, in the order of the base prices" {
  var text = "unit,floor,plan,features,price\n"
  plans = [("C", 900, 1, 7), ("\"B, big\"", 700, 2, 0), ("D", 500, 3, 9), ("E", 600, 3, 9)]
  for (plan, base, rise, deck) in plans {
    for again in 0..3 {
      for floor in 0..2 {
        price = base + rise * floor
        text.add("{base}-{floor}-{again}a,{floor},{plan},,{price}\n")
        text.add("{base}-{floor}-{again}b,{floor},{plan},deck;pool,{price + deck}\n")
        text.add("{base}-{floor}-{again}c,{floor},{plan},sea,{price + 30}\n")
      }
    }
  }

  list = sheet.parse(text).list
  pricing = infer.recast(list, is_by_plan: true)
  saved = files(list, pricing, "", has_plans: true).map(file => file.contents)
  expect saved[1].trim_end() == """
    from_floor,to_floor,premium,plan
    0,0,0,
    1,1,3,
    0,0,0,"B, big"
    1,1,2,"B, big"
    0,0,0,C
    1,1,1,C
    """

  expect saved[2].trim_end() == """
    features,premium,plan
    deck; pool,9,
    deck; pool,0,"B, big"
    deck; pool,7,C
    sea,30,
    """
}
