import ./helpers { blocked_by }

test "the first choice is the first route that's blocked by anything but a missing wire" {
  passed_over = [
    blocked_by("AD", :no_wire(:ad)),
    blocked_by("ACD", :operators_busy(:coldwell)),
    blocked_by("ABD", :circuits_busy(:ab)),
    blocked_by("AED", :no_wire(:ae)),
  ]
  tried = each(0..=4)
  expect is_among(passed_over[..tried]) == (tried >= 2)
  expect obstacle(passed_over) == :operators_busy(:coldwell)
}
