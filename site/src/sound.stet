// Horns, chimes and clatter, all made from oscillators.
import browser
import storage
import ./rules/car { Kind }
import ./rules/round { Happening }

live muted = storage.slot("muted", false)
pub live is_muted = @muted.value

var audio: AudioContext? = none

// A browser only allows sound that begins with a click or a key, so call this from one.
pub fn wake() {
  if @audio is none and window.supports("AudioContext") { @audio = AudioContext() }
}

pub fn toggle() { @muted.set(not @is_muted) }

// A horn's pitch in hertz, and how many seconds it sounds for.
table horn(kind: Kind) -> (F64, F64) {
  :commuter    => (392.0, 0.3)
  :roadster    => (587.0, 0.16)
  :van         => (311.0, 0.4)
  :tractor     => (147.0, 0.45)
  :wedding_car => (262.0, 0.55)
  :guest       => (494.0, 0.2)
  :wedding_bus => (185.0, 0.6)
}

pub fn play(happening: Happening) {
  match happening {
    :honked(car) => {
      (pitch, seconds) = horn(car.kind)
      for interval in [1.0, 1.26] { note(:horn, pitch * interval, 0.0, seconds) }
    }
    // This is the opening of "Here Comes the Bride".
    :passed(car) if car.kind == :wedding_car =>
      tune([(392.0, 0.0), (523.0, 0.4), (523.0, 0.7), (523.0, 0.8)])
    :passed(_) => tune([(784.0, 0.0), (1047.0, 0.09)])
    :collected(_) => {
      for (pitch, delay) in [(98.0, 0.35), (139.0, 0.42), (82.0, 0.5), (73.0, 0.88)] {
        note(:thud, pitch, delay, 0.1)
      }
    }
    :waved => {}
  }
}

pub fn play_ending(is_on_time: Bool) {
  if is_on_time {
    tune([(523.0, 0.0), (659.0, 0.13), (784.0, 0.26), (1047.0, 0.42)])
  } else {
    tune([(311.0, 0.0), (294.0, 0.3), (277.0, 0.6)])
  }
}

// Each note is a pitch, and how many seconds from now it's played.
fn tune(notes: [(F64, F64)]) {
  for (pitch, delay) in notes { note(:chime, pitch, delay, 0.6) }
}

type Instrument = horn | chime | thud

fn note(instrument: Instrument, pitch: F64, delay: F64, seconds: F64) {
  if @is_muted { return }
  context = @audio else return
  start = context.current_time + delay
  (wave, loudness): (OscillatorType, F64) = match instrument {
    :horn => (:sawtooth, 0.04)
    :chime => (:triangle, 0.12)
    :thud => (:square, 0.07)
  }

  volume = GainNode(context, gain: 0.0)
  volume.gain.set_value_at_time(0.0, start)
  volume.gain.linear_ramp_to_value_at_time(loudness, start + 0.01)
  if instrument == :horn {
    volume.gain.set_value_at_time(loudness, start + seconds - 0.05)
  }

  volume.gain.exponential_ramp_to_value_at_time(0.001, start + seconds)

  tone = OscillatorNode(context, frequency: pitch, type: wave)
  muffler = BiquadFilterNode(context, frequency: 1800.0)
  tone.connect(muffler)
  muffler.connect(volume)
  volume.connect(context.destination)
  tone.start(start)
  tone.stop(start + seconds)
}
