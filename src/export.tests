import ./infer
import ./sheet

test "saves cents, discounts, basements and awkward names exactly" {
  list = sheet.parse("""
    unit,floor,plan,features,price,status
    a,-2,"=1+1, ""L"" west",,100.05,
    b,-2,"=1+1, ""L"" west","6"" Step",99.55,
    c,0,"=1+1, ""L"" west",,110.05,
    "d
    e",7,B,,0.10,sold
    """).list

  expect files(list, infer.recast(list), "a report").map(file => (file.name, file.contents)) == [
    ("base_prices.csv", "plan,base_price\n\"=1+1, \"\"L\"\" west\",100.05\n"),
    ("floor_bands.csv", "from_floor,to_floor,premium\n-2,-1,0\n0,0,10\n"),
    ("feature_premiums.csv", "features,premium\n\"6\"\" step\",-0.50\n"),
    ("overrides.csv", "unit,price,reason\n\"d\ne\",0.10,sold\n"),
    ("report.txt", "a report"),
  ]
}
