test "taking hold of a handle doesn't change the aim" (any_aim: Aim, grip: Grip) {
  aim = Aim { ..any_aim, spin: any_aim.spin / spin_step * spin_step }
  pointer = grip.center(aim) + vec2(3.0, -4.0)
  expect grab(aim, pointer).moved(aim, pointer) == aim
}

test "the dial turns clockwise for forward spin, and stops at its ends" {
  (aim, drag) = (Aim(254, 190, 0), Drag { grip: :spin })
  expect drag.moved(aim, hand + vec2(50.0, 50.0)).spin == 225
  expect drag.moved(aim, hand + vec2(-20.0, 34.6)).spin == -150
  expect drag.moved(aim, hand + vec2(1.0, -40.0)).spin == 360
}
