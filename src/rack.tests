import ./test_helpers/samples { at, panel, server, small_rack, switch }

test "a short rear switch shares a unit with a shallow panel, but not with a deep server" {
  expect not small_rack.collides(at(1, switch), at(1, panel))
  expect small_rack.collides(at(each(2, 3), switch), at(2, server))
  expect not small_rack.collides(at(each(1, 4), switch), at(2, server))
}

test "depths may add up to the rack's depth, and no more" {
  expect small_rack.can_share_unit(server, Device { ..switch, depth: 200 })
  expect not small_rack.can_share_unit(server, Device { ..switch, depth: 201 })
}

test "two devices on the same rails never share a unit" {
  device = each(panel, switch)
  expect small_rack.collides(at(1, device), at(1, device))
}

test "a device may reach the top unit and the far rails, and no further" {
  expect small_rack.encloses(at(5, server))
  expect not small_rack.encloses(at(6, server))
  expect small_rack.encloses(at(1, Device { ..server, depth: 1000 }))
  expect not small_rack.encloses(at(1, Device { ..server, depth: 1001 }))
}

test "the largest numbers don't overflow" {
  most = Int.max_value()
  huge = Device { ..server, height: most, depth: most }
  expect not small_rack.encloses(at(most, huge))
  expect small_rack.collides(at(most, huge), at(most, switch))
}
