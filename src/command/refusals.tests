// Other lists and commands that are refused.
import server/scenarios { read_file, run_command, write_file }
import /src/main { expect_bad_list, refusal, with_tool }

test "a bad list or command line writes nothing" with scenarios {
  with_tool(() => {
    write_file("bad", "unit,floor,plan,price\n1,x,A,5\n2,1,,5\n")
    write_file("latin1", [u8(0xe9)])
    expect run_command("bad -o o") == refusal(
      1,
      "bad: line 2: the floor \"x\" isn't a whole number or G\npremiums: bad: line 3: the plan is blank",
    )
    expect run_command("latin1 -o o") == refusal(1, "latin1: it has to be saved as CSV in UTF-8")
    expect run_command("x -o o") == refusal(2, "\"x\": no such file or folder")
    expect run_command("in --replace").exit_code == 2
    expect read_file("o/overrides.csv") is none
  })
}

test "a list in two currencies is refused" with scenarios {
  list = """
    unit,floor,plan,price
    101,1,A,"$500,000"
    102,1,A,500000
    103,1,A,"€500,000"
    """

  expect_bad_list(list, "the prices aren't in one currency: line 2 has $, and line 4 has €")
}

test "a repeated unit is refused even if it's sold, along with any other bad row" with scenarios {
  list = """
    unit,floor,plan,features,price,status
    1a,1,A,,500000,available
    2a,PH,A,,500000,available
    1A,1,A,,500000,sold
    """

  expect_bad_list(
    list,
    "line 3: the floor \"PH\" isn't a whole number or G\n"
      + "premiums: list.csv: line 4: unit 1A is also on line 2",
  )
}
