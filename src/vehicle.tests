const drawbar: Str = embed "../examples/drawbar.vehicle"

const truck = "truck: wheelbase 4 front 1.5 rear 0.5 width 2.5 lock 37.59\n"
const trailer = "trailer: wheelbase 7 front 1 rear 2 width 2.5 hitch -0.5 fold 60\n"
const hose = "hose: length 6 back 1 left -1\n"

test "dimensions are measured from each body's rear axle" {
  vehicle = parse(truck + trailer + hose)
  expect vehicle.lock == 375
  expect vehicle.hose == Hose { body: 1, ahead: 7.0, left: -1.0, length: 6.0 }
  expect vehicle.bodies[0]
    == Body { name: "truck", wheelbase: 4.0, centre_ahead: 2.5, half_length: 3.0, half_width: 1.25 }
  expect vehicle.bodies[1] == Body {
    name: "trailer",
    wheelbase: 7.0,
    centre_ahead: 3.0,
    half_length: 5.0,
    half_width: 1.25,
    hitch_behind: -0.5,
    fold_cosine: 0.5,
  }
}

test "a truck tows a dolly and a trailer" {
  vehicle = parse(drawbar)
  expect vehicle.bodies.map(body => body.name) == ["truck", "dolly", "trailer"]
  expect vehicle.hose.body == 0
}

fn complaint(text: Str) -> Text {
  _ = parse(text) catch mistake { return mistake.message }
  "none"
}

test complaint {
  truck + hose                               => "none"
  ""                                         => "there's no truck"
  truck                                      => "there's no hose"
  truck + truck                              => "there's already a truck"
  truck + hose + hose                        => "there's already a hose"
  trailer + truck                            => "the truck must come first"
  hose + truck                               => "the hose must follow the body that carries it"
  truck + trailer.repeat(3)                  => "a truck tows two bodies at most"
  truck + hose.replace("back 1", "back 6.1") => "the hose's outlet isn't on the truck"
  truck + hose.replace("left -1", "left -1.3") => "the hose's outlet isn't on the truck"
  truck.replace("2.5", "2500")               => "width must be from 1 to 5"
  truck.replace("front 1.5", "front -4")     => "the body's front must be ahead of its rear axle"
  truck.replace("lock", "fold")              => "truck doesn't take fold"
  truck.replace("front 1.5", "front -3.6")   => "the body must be at least 1 m long"
  "truck: 1,2"                               => "a vehicle file has no points"
  "tractor:"                                 => "expected truck, trailer or hose"
}
