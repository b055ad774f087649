import json
import ./helpers { frieze_of, plain_floor }

test "a full frieze goes on counting" {
  frieze = frieze_of(List.filled_by(50, i => plain_floor(11 + i)))
  expect (frieze.panels[0].number, frieze.newest_number(), frieze.next_visit()) == (3, 50, 61)
}

test "a floor is read back as it was saved" (floor: Floor) {
  frieze = frieze_of([floor])
  expect json.decode<Frieze>(json.encode(frieze)) == frieze
}
