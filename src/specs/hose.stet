// The terms that the hose's claims are written in.
part of hose

// The place is in the box that has this diagonal.
spec fn Line.boxes(self, place: Place) -> Bool {
  @from.x <= place.x <= @to.x and @from.y <= place.y <= @to.y
}

// Both ends are within a tanker's length of the largest drawing.
spec fn Line.is_in_range(self) -> Bool {
  @from.x.abs() <= 2300.0
    and @from.y.abs() <= 2300.0
    and @to.x.abs() <= 2300.0
    and @to.y.abs() <= 2300.0
}

// The point that's this share of the way along.
spec fn Line.at(self, share: F64) -> Place { @from + (@to - @from) * share }

// They're over 0.1 mm apart.
spec fn are_apart(a: Place, b: Place) -> Bool {
  a.x - b.x > 1e-4 or b.x - a.x > 1e-4 or a.y - b.y > 1e-4 or b.y - a.y > 1e-4
}

// A point on each of two lines.
spec data Shares { own: F64, other: F64 }

spec fn Shares.are_in_range(self) -> Bool { 0.0 <= @own <= 1.0 and 0.0 <= @other <= 1.0 }

spec fn Line.misses(self, other: Line) -> Bool {
  every shares: Shares {
    if @is_in_range() and other.is_in_range() and shares.are_in_range() {
      are_apart(@at(shares.own), other.at(shares.other))
    }
  }
}

spec fn Building.has_walls_of(self, shape: Shape) -> Bool {
  @walls.size == shape.points.size - 1 and every i, wall in @walls {
    identical(wall, Line { from: shape.points[i].to_f64(), to: shape.points[i + 1].to_f64() })
  }
}

// Every building that's drawn is listed, and nothing else is.
pub spec fn are_buildings_in(buildings: [Building], shapes: [Shape]) -> Bool {
  (every shape in shapes {
    if shape.kind is :building {
      any building in buildings { identical(building.shape, shape) }
    }
  })
    and every building in buildings {
      building.shape.kind is :building and any shape in shapes { identical(building.shape, shape) }
    }
}

// No point of the hose's outdoor part is on the outline of any building that's drawn.
pub spec fn misses_every_wall(shapes: [Shape], outlet: Point, target: Point) -> Bool {
  every shape in shapes {
    every i in 0..shape.points.size - 1 {
      if shape.kind is :building and outdoor_part(outlet, target) is some(hose) {
        hose.misses(Line { from: shape.points[i].to_f64(), to: shape.points[i + 1].to_f64() })
      }
    }
  }
}
