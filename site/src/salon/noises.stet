// What there is to hear.
import ../rules/sides { Side }
import ./sitting { Sitting }

// A tile's note depends on the row of the floor that it's bound for.
pub type Noise = snip(Side) | tug | chime | sneeze | fanfare | tile(row: Int)

// Any more at once would be a crash and not a clatter.
const most_tiles_at_once = 3

// The noises made since the sitting's clock read `since`.
pub fn noises(sitting: Sitting, since: F64) -> List<Noise> {
  var heard = List<Noise>()
  for clipping in sitting.clippings {
    if since < clipping.lands_at <= sitting.clock { heard.push(:tile(clipping.spot.row)) }
  }

  heard.truncate(min(heard.size, most_tiles_at_once))
  if sitting.scene_start <= since { return heard }
  match sitting.scene {
    :cutting(cut) => heard.push(:snip(cut.snip.cutter))
    :tugging(_) => heard.push(:tug)
    :agreeing => heard.push(:chime)
    :sneezing => heard.push(:sneeze)
    :bowing => heard.push(:fanfare)
    else => {}
  }

  heard
}
