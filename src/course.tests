import ./samples { field, tanker }

test "the tanker has to start clear of everything" {
  expect field(:semi, "collect: 9,9\npost stump: -12,1.4 radius 0.1") succeeds
  expect field(:semi, "collect: 9,9\npost stump: -12,1.3 radius 0.1") fails Mistake {
    message: "at the start, the trailer touches stump",
    ..,
  }
}

test "the tanker has to start on the track" {
  expect field(:semi, "collect: 9,9\nbuilding barn: -20,-9 9,-9 9,9 -20,9") fails Mistake {
    message: "at the start, the truck is off the track",
    ..,
  }

  elsewhere = farm.parse("start: 0,0 bearing 0\ncollect: 9,9\nedge: 5,5 9,5 9,9 5,5")
  expect Course.new(tanker(:rigid), elsewhere, 1.0) fails Mistake { .. }
}
