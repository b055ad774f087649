import ./slide { RoomWidth }

test "a floor slides to the slot after the last panel, once that has moved along" (
  room_width: RoomWidth,
) {
  width = F64(room_width)
  for panels in 1..=21 {
    last = next_slot(panels - 1, width)
    gap = next_slot(panels, width).x - (last.x + last.width - room_to_make(panels, width))
    expect gap.is_near(2.0, 1e-6)
  }
}
