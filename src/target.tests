import ./samples { costing, pack }

test "a percentage goes to the nearest cent, and then to the nearest ending" {
  tea = pack("tea", 1, 399)
  expect Target.percent(6).aim(tea, [49, 99]) == Aim { asked: 423, rounded: 399 }
  expect Target.percent(6.25).aim(tea, [49, 99]) == Aim { asked: 424, rounded: 449 }
  expect Target.percent(-99.99).aim(tea, [49, 99]) == Aim { asked: 0, rounded: 49 }
}

test "a cut has no aim if every permitted price is higher, and none of them is zero" {
  gum = pack("gum", 1, 49)
  expect Target.percent(-10).aim(gum, [each(0, 50, 99)]) is none
  expect Target.percent(-10).aim(gum, [1, 50]) == Aim { asked: 44, rounded: 1 }
  expect Target.percent(0).aim(gum, [99]) == Aim { asked: 49, rounded: 99 }
}

test "a target margin is rounded up" {
  tea = costing(pack("tea", 1, 399), 300)
  expect Target.margin(40).aim(tea, [49, 99]) == Aim { asked: 500, rounded: 549 }
  expect Target.margin(40).aim(pack("free", 1, 399), [0]) == Aim { asked: 0, rounded: 100 }
}
