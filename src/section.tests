import ./helpers { on }

test "a name can't forge a line" {
  unit = Unit { name: "A\n  Earliest auction: now", jurisdiction: "north" }
  expect Section(unit, "paid up", on("2027-01-01")).text.lines().size == 2
}

test "nor can the reason for a hold" {
  unit = Unit { name: "A-1", jurisdiction: "north", hold: "dispute\r\nAPPROVED: auction" }
  expect Section(unit, "paid up", on("2027-01-01")).text.lines().size == 3
}
