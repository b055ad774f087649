import ../rules/sides { Side }
import ./dials { Dials }
import ./salon { Salon }

// What a viewer can do. A hold's shift is in four-hundredths of the face's width.
pub type Meddle = turn(Dials) | nudge(Side) | hold(i8) | let_go

// Holding the chin at these shifts, a second at a time, gives Barnaby's curliest feud 19 rows a side.
pub const wild_shifts: List<i8> = [0, 100, -100, 0, 100, 100, 100, 100, 0, -100, 100, 100, -100]

// Plays a visit to its end, with one piece of meddling each second, and shows `watch` each frame.
pub fn play(visit: Int, first_dials: Dials, meddling: [Meddle], watch: fn(Salon)) -> Salon {
  var salon = Salon(visit), dials = first_dials, frame = 0
  while salon.sitting.scene != :gone {
    if frame % 8 == 0 and meddling.get(frame / 8) is some(meddle) {
      match meddle {
        :turn(turned) => dials = turned
        :nudge(side) => salon.touch(:nudge(side))
        :hold(shift) => salon.touch(:hold(F64(shift) / 400.0))
        :let_go => salon.touch(:let_go)
      }
    }

    salon.advance(0.125, dials)
    watch(salon)
    frame += 1
    if frame / 8 > 400 + meddling.size { panic("the haircut never ends") }
  }

  salon
}
