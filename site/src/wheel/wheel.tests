import ../trials/trespass { has_bore_on_third_glass }
import ./shapes { distance }

// The first designs of wheels 27 and 61 are unsound.
test "a wheel is sound, and its spots lie along its cracks" {
  wheel = Wheel(each(1, 2, 3, 7, 27, 61, 500, wheel_count))
  spots = wheel.maze.spots
  for i, chamber in wheel.chambers {
    expect spots.any(spot => spot.chamber == i and spot.at == chamber.hollow.at)
  }

  for spot in spots {
    expect wheel.chambers[spot.chamber].depth_of(spot.at) > 17.0
    expect spot.is_in_hollow or spot.cracks.all(to => distance(spot.at, spots[to].at) < 15.0)
    if spot.beyond is some(beyond) { expect distance(spot.at, spots[beyond].at) <= 140.0 }
  }
}

test "a number always gives the same wheel" {
  expect Wheel(5) == Wheel(5)
  expect Wheel(5).chambers != Wheel(6).chambers
}

// Each of these but the first once had a bore that cut the corner of a third chamber.
test "a bore stays off the glass of every chamber but its own two" {
  expect not has_bore_on_third_glass(Wheel(each(1, 44, 153, 456, 853)))
}
