// Why a segment reaches the points that it's drawn between.
part of geometry

spec fn is_span(span: Point) -> Bool {
  span.x.abs() <= 4000.0
    and span.y.abs() <= 4000.0
    and (span.x.abs() >= 0.001 or span.y.abs() >= 0.001)
}

proof fn direction_is_along(span: Point) {
  require is_span(span)

  direction = span.to_f64().normalize()?.to_f32() else point(1.0, 0.0)
  length = span.to_f64().length()
  claim is_unit(direction, 1e-6)
  claim (F64(direction.x) * length - F64(span.x)).abs() <= 2.5e-4
  claim (F64(direction.y) * length - F64(span.y)).abs() <= 2.5e-4

  prove length >= 0.0009
}

proof fn span_keeps_its_length(span: Point) {
  require is_span(span)

  claim (F64(span.length()) - span.to_f64().length()).abs() <= 8e-4
}

proof fn ends_are_reached(start: F32, end: F32, direction: F32, length: F32, exact: F64) {
  require start.abs() <= 2000.0, end.abs() <= 2000.0, F64(direction).abs() <= 1.001
  require 0.0 <= exact <= 6000.0, (F64(length) - exact).abs() <= 8e-4
  require (F64(direction) * exact - F64(end - start)).abs() <= 2.5e-4

  (middle, reach) = (F64((start + end) / 2.0), F64(length / 2.0))
  claim (middle + F64(direction) * -reach - F64(start)).abs() <= 0.002
  claim (middle + F64(direction) * reach - F64(end)).abs() <= 0.002

  prove (reach - exact / 2.0).abs() <= 5.9e-4
  prove (F64(direction) * reach - F64(direction) * exact / 2.0).abs() <= 6e-4
  prove (F64(direction) * reach - F64(end - start) / 2.0).abs() <= 7.3e-4
}
