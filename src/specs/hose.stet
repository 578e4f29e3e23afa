// The terms that the hose's claims are written in.
part of hose

// The place is in the box that has this diagonal.
spec fn Line.boxes(self, place: Place) -> Bool {
  @from.x <= place.x <= @to.x and @from.y <= place.y <= @to.y
}
