// The two settings that the viewer controls.
import json { Json }

pub type Notch = Int where 0 <= it <= 10

pub data Dials { curliness: Notch = 3, rivalry: Notch = 4 }
Dials is Json

pub table curliness_word(curliness: Notch) -> Str {
  0     => "poker straight"
  1..=3 => "wavy"
  4..=6 => "curly"
  7..=9 => "corkscrew"
  else  => "bedsprings"
}

pub table rivalry_word(rivalry: Notch) -> Str {
  0     => "cordial"
  1..=3 => "frosty"
  4..=6 => "prickly"
  7..=9 => "bitter"
  else  => "blood feud"
}

pub fn Dials.words(self) -> Text { "{curliness_word(@curliness)}, {rivalry_word(@rivalry)}" }
