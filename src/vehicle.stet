// The tanker's dimensions, and the file that gives them.
import ./motion { step_length }
import ./statements { Mistake, Statement }

// A truck may tow two bodies, such as a dolly and the trailer that rests on it.
pub const max_bodies = 3

// The angle of the front wheels in tenths of a degree, with left positive.
pub type Steering = Int where -600 <= it <= 600

// The truck or a trailer. A body turns about its rear axle, or the middle of its rear axles.
pub data Body {
  name: Text,
  wheelbase: F64,     // from the rear axle to the front axle, or to a trailer's coupling
  centre_ahead: F32,  // from the rear axle to the middle of the body
  half_length: F32,
  half_width: F32,
  hitch_behind: F64 = 0.0,  // from the towing body's rear axle to this one's coupling
  fold_cosine: F32 = -1.0,  // of the largest angle between this body and the one that tows it
}

// The outlet is placed from the rear axle of the body that carries it.
pub data Hose { body: Size, ahead: F32, left: F32, length: F32 }

// Each step is driven in this many parts. The most is enough for the oddest vehicle that's allowed.
const most_substeps = 256
pub type Substeps = Int where 1 <= it <= most_substeps

// In metres. Tests show that a trailer's real error is well under this estimate of it.
const allowed_error = 0.005

// The first body is the truck, and each of the others is towed by the one before it.
pub data Vehicle { bodies: List<Body>, lock: Steering, hose: Hose, substeps: Substeps }
  where 1 <= bodies.size <= max_bodies, hose.body < bodies.size, lock > 0

pub spec fn Vehicle.can_steer(self, steering: Int) -> Bool { -@lock <= steering <= @lock }

fn parse_body(statement: Statement) -> Body {
  wheelbase = statement.number("wheelbase", 1.0, 20.0)
  nose = wheelbase + statement.number("front", -20.0, 20.0)
  tail = -statement.number("rear", 0.0, 20.0)
  if nose <= 0.0 {
    fail statement.mistake("the body's front must be ahead of its rear axle")
  }

  if nose - tail < 1.0 { fail statement.mistake("the body must be at least 1 m long") }

  Body {
    name: if statement.name.is_empty() { statement.kind } else { statement.name },
    wheelbase,
    centre_ahead: F32((nose + tail) / 2.0),
    half_length: F32((nose - tail) / 2.0),
    half_width: F32(statement.number("width", 1.0, 5.0) / 2.0),
  }
}

fn parse_trailer(statement: Statement) -> Body {
  statement.allow_only(["wheelbase", "front", "rear", "width", "hitch", "fold"])
  Body {
    ..parse_body(statement),
    hitch_behind: statement.number("hitch", -10.0, 10.0),
    fold_cosine: F32(statement.number("fold", 1.0, 90.0).to_radians().cos()),
  }
}

// The lock is rounded down, so that no plan can exceed the real one.
fn parse_lock(statement: Statement) -> Steering {
  tenths = (statement.number("lock", 1.0, 60.0) * 10.0).floor()
  tenths.to_int(10, 600) else panic("the lock's range was checked")
}

// The hose is on the last of the bodies so far.
fn parse_hose(statement: Statement, bodies: [Body]) -> Hose {
  statement.allow_only(["length", "back", "left"])
  body = bodies.last() else fail statement.mistake("the hose must follow the body that carries it")
  back = F32(statement.number("back", 0.0, 60.0))
  left = F32(statement.number("left", -2.5, 2.5))
  if back > 2.0 * body.half_length or left.abs() > body.half_width {
    fail statement.mistake("the hose's outlet isn't on the {body.name}")
  }

  Hose {
    body: bodies.size - 1,
    ahead: body.centre_ahead + body.half_length - back,
    left,
    length: F32(statement.number("length", 0.5, 100.0)),
  }
}

// A usual tanker needs just one. But a long hitch on a short body swings a trailer a long way in a
// step, and the error in following it grows with the square of that swing.
fn substeps_for(bodies: [Body], lock: Steering) -> Substeps {
  var travel = step_length, error = 0.0
  var turn = step_length * (F64(lock) / 10.0).to_radians().tan() / bodies[0].wheelbase
  for trailer in bodies[1..] {
    travel = travel.hypot(trailer.hitch_behind * turn)
    swing = travel / trailer.wheelbase
    reach = (trailer.wheelbase - F64(trailer.centre_ahead)).abs() + F64(trailer.half_length)
    error += swing * max(swing, turn) * reach * (travel / step_length).powi(2)
    turn = swing
  }

  (error / allowed_error).sqrt().ceil().to_int_clamped(1, most_substeps)
}

pub fn parse(text: Str) -> Vehicle {
  var bodies = List<Body>(), lock: Steering? = none, hose: Hose? = none
  for statement in statements.parse(text) {
    if not statement.points.is_empty() { fail statement.mistake("a vehicle file has no points") }
    match statement.kind {
      "truck" => {
        if lock is not none { fail statement.mistake("there's already a truck") }
        statement.allow_only(["wheelbase", "front", "rear", "width", "lock"])
        bodies.push(parse_body(statement))
        lock = parse_lock(statement)
      }
      "trailer" => {
        if lock is none { fail statement.mistake("the truck must come first") }
        if bodies.size == max_bodies { fail statement.mistake("a truck tows two bodies at most") }
        bodies.push(parse_trailer(statement))
      }
      "hose" => {
        if hose is not none { fail statement.mistake("there's already a hose") }
        hose = parse_hose(statement, bodies)
      }
      else => fail statement.mistake("expected truck, trailer or hose")
    }
  }

  tenths = lock else fail Mistake { message: "there's no truck" }
  Vehicle {
    substeps: substeps_for(bodies, tenths),
    bodies,
    lock: tenths,
    hose: hose else fail Mistake { message: "there's no hose" },
  }
}
