// A haircut's cues, as they're saved with its floor.
import bytes
import codec
import fnv
import json
import ../rules/haircut { Band }
import ./cue { Cue }

// It stays packed until it's wanted, so one that's spoiled can't spoil the frieze.
pub data Recording { text: Text }

pub Recording is StandIn {
  fn stand_in(self) -> json.RawJson { json.encode_raw(@text) }

  fn from_stand_in(take saved: json.RawJson) -> Recording? {
    Recording { text: json.try_decode<Text>(saved.text()) else "" }
  }
}

pub fn Recording.new(cues: List<Cue>, visit: Int, bands: [Band]) -> Recording {
  claim result.cues(visit, bands) is some(read) and identical(read, cues)

  packed = bytes.encode(cues)
  Recording { text: "{seal(packed, visit, bands)} {codec.base64(packed)}" }
}

// This is none unless the recording is whole, and was made of this very floor.
pub fn Recording.cues(self, visit: Int, bands: [Band]) -> List<Cue>? {
  (saved_seal, some(rest)) = @text.cut(' ') else return none
  packed = try codec.from_base64(rest)
  if saved_seal != "{seal(packed, visit, bands)}" { return none }
  bytes.try_decode<List<Cue>>(packed)
}

// Damaged cues may still read well, and would lay some other floor.
fn seal(packed: [u8], visit: Int, bands: [Band]) -> u32 {
  var floor = "{visit}"
  for band in bands {
    floor.add(" {band.cutter.name}{band.fury else -1}:")
    for enamel in band.tiles { floor.add(enamel.name) }
  }

  fnv.hash_32(packed, earlier: fnv.hash_32(floor))
}
