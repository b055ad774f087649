// Plays the salon's noises, all of which are made from plain tones.
import browser
import ./salon/noises { Noise }

pub var is_on = false

// A browser allows sound only after a click, so this is made when the sound is first turned on.
var audio: AudioContext? = none

pub fn toggle() {
  if @audio is none and window.supports("AudioContext") { @audio = AudioContext() }
  @is_on = not @is_on
}

// `bend` is the last pitch as a multiple of the first, and the times are in seconds.
data Tone {
  pitch: F64,
  length: F64,
  bend: F64 = 1.0,
  delay: F64 = 0.0,
  volume: F64 = 0.06,
  is_harsh: Bool = false,
}

fn tones(noise: Noise) -> List<Tone> {
  match noise {
    :tile(row) => [Tone { pitch: 2400.0 * (F64(row) / 14.0).exp2(), length: 0.07, volume: 0.04 }]
    :snip(side) => [0.0, 0.14, 0.28].map(delay => {
      Tone { pitch: 4200.0 - 700.0 * side.sign, length: 0.06, bend: 0.3, delay, is_harsh: true }
    })
    :tug => [Tone { pitch: 110.0, length: 0.8, bend: 2.6, is_harsh: true }]
    :sneeze => [Tone { pitch: 900.0, length: 0.3, bend: 0.12, is_harsh: true }]
    :chime => arpeggio([784.0, 1175.0])
    :fanfare => arpeggio([523.0, 659.0, 784.0, 1047.0])
  }
}

fn arpeggio(pitches: [F64]) -> List<Tone> {
  List.filled_by(pitches.size, i => Tone { pitch: pitches[i], length: 1.1, delay: 0.14 * F64(i) })
}

pub fn play(noise: Noise) {
  if @is_on and @audio is some(context) {
    for tone in tones(noise) { ring(context, tone) }
  }
}

fn ring(context: AudioContext, tone: Tone) {
  start = context.current_time + tone.delay
  end = start + tone.length
  wave = OscillatorNode(context, type: if tone.is_harsh { :sawtooth } else { :triangle })
  wave.frequency.set_value_at_time(tone.pitch, start)
  wave.frequency.exponential_ramp_to_value_at_time(tone.pitch * tone.bend, end)
  volume = GainNode(context)
  volume.gain.set_value_at_time(tone.volume, start)
  volume.gain.exponential_ramp_to_value_at_time(0.001, end)
  wave.connect(volume)
  volume.connect(context.destination)
  wave.start(start)
  wave.stop(end)
}
