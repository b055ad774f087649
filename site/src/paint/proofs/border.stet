// The arithmetic of fitting one tile in a frame.
part of border

spec fn is_within(spot: Spot, columns: F64, reach: F64) -> Bool {
  -1e-7 <= spot.along <= columns - 1.0 + 1e-7
    and -reach <= F64(spot.row) <= reach
    and 1.0 <= columns <= 1e5
    and 16.0 <= reach <= 1e5
}

proof fn measure(spot: Spot, columns: Int, reach: Int) {
  require 0 <= columns <= 100_000, 16 <= reach <= 100_000
  require is_between(spot, 0, columns), spot.row.abs() <= reach
  claim columns >= 1 and is_within(spot, F64(columns), F64(reach))
}

proof fn widen(spot: Spot, columns: F64, reach: F64, other_columns: Int, other_reach: Int) {
  require is_within(spot, columns, reach)
  require 0 <= other_columns <= 100_000, 16 <= other_reach <= 100_000
  claim is_within(spot, max(columns, F64(other_columns)), max(reach, F64(other_reach)))
  claim is_within(spot, max(F64(other_columns), columns), max(F64(other_reach), reach))
}

proof fn floor_holds(spot: Spot, columns: F64, reach: F64, room_width: F64) {
  require is_within(spot, columns, reach), is_room(room_width)
  claim floor_frame(room_width).holds(floor_bed(room_width, columns, reach), spot)
}

proof fn panel_holds(spot: Spot, columns: F64, reach: F64, frame: Frame) {
  require is_within(spot, columns, reach), is_panel(frame)
  claim frame.holds(frame.bed_for(columns, reach), spot)
}
