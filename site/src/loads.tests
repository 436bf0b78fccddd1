import ./survey { Role }

fn stack(roles: [Role]) -> List<Finding> {
  roles.map(role => Finding { width: 40, place: :stacked(:near, role), top: 150 })
}

fn load(roles: [Role]) -> Load { Load { mat: :near, positions: [], stack: stack(roles) } }

test "a stack earns its basins, times one more than its nested basins" {
  expect points(stack([:base, :nested(0), :nested(1)])) == 9
  expect points(stack([:base])) == 1 and points([]) == 0
  expect points(stack([:base, :nested(0), :lid, :loose])) == 8
}

test "each spill costs 2, and the score stops at zero" {
  loads = [load([:base, :nested(0), :nested(1)]), load([:base, :loose])]
  expect [0, 1, 5, 6].map(spilled => score(loads, spilled)) == [11, 9, 1, 0]
  expect score([], 0) == 0 and score([], 3) == 0
}
