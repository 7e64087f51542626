import ./shapes { distance }

pub fn wheel_numbered(number: WheelNumber) -> Wheel {
  Wheel.checked(number) else panic("wheel {number} has a spot that's out of reach")
}

test "a wheel is sound, and its spots lie along its cracks" {
  wheel = wheel_numbered(each(1, 2, 3, 7, 500, wheel_count))
  spots = wheel.maze.spots
  for i, chamber in wheel.chambers {
    expect spots.any(spot => spot.chamber == i and spot.at == chamber.hollow.at)
  }

  for spot in spots {
    expect wheel.chambers[spot.chamber].depth_of(spot.at) > 17.0
    expect spot.is_in_hollow or spot.cracks.all(to => distance(spot.at, spots[to].at) < 15.0)
  }
}

test "a number always gives the same wheel" {
  expect wheel_numbered(5) == wheel_numbered(5)
  expect wheel_numbered(5).chambers != wheel_numbered(6).chambers
}
