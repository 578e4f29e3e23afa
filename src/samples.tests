// Vehicles and farms that several modules' tests use.
import ./course { Course }
import ./farm
import ./vehicle { Vehicle }

pub const semi_text: Str = embed "../examples/semi.vehicle"
pub const drawbar_text: Str = embed "../examples/drawbar.vehicle"
pub const rigid_text = """
  truck: wheelbase 4 front 1 rear 1 width 2.5 lock 40
  hose: length 3 back 0 left 0
  """

pub type Kind = rigid | semi | drawbar

pub fn tanker(kind: Kind) -> Vehicle {
  vehicle.parse(match kind {
    :rigid => rigid_text
    :semi => semi_text
    :drawbar => drawbar_text
  })
}

// The tanker starts at the origin, facing east, in the middle of a field that's 100 m square.
pub fn field(kind: Kind, drawing: Str) -> Course {
  text = "start: 0,0 bearing 90\n{drawing}\nedge hedge: -50,-50 50,-50 50,50 -50,50 -50,-50"
  Course.new(tanker(kind), farm.parse(text), 1.0)
}
