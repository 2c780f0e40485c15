// The hum of the rotors, and a short tune for each thing that happens.
import browser
import storage
import widgets/toasts

pub type Cue = hop | touch | crash | discard | camp | summit

data Speaker { context: AudioContext, hum: OscillatorNode, chop: OscillatorNode, volume: GainNode }

// A slot's own notice would cover the flying buttons.
live muted = storage.slot("thin-air-ascent-muted", false, shows_notice: false)
pub live is_muted = @muted.value

var speaker: Speaker? = none

pub fn toggle() {
  had_failed = @muted.has_failed
  @muted.set(not @is_muted)
  if @muted.has_failed and not had_failed { toasts.show("The sound's setting isn't saved.") }
}

// A browser only allows sound after a click or a key press, so this is called when play begins.
pub fn switch_on() {
  if @speaker is not none or not window.supports("AudioContext") { return }
  context = AudioContext()
  hum = OscillatorNode(context, type: :sawtooth)
  chop = OscillatorNode(context)
  muffler = BiquadFilterNode(context, frequency: 420)
  beat = GainNode(context)
  volume = GainNode(context, gain: 0)
  chop.connect(beat.gain)
  hum.connect(muffler)
  muffler.connect(beat)
  beat.connect(volume)
  volume.connect(context.destination)
  hum.start()
  chop.start()
  @speaker = Speaker { context, hum, chop, volume }
}

// This is called on every frame. The hum dies away unless it's renewed, so a hidden tab is silent.
// It's also fainter in thin air.
pub fn run_rotors(spin: F64, air: F64) {
  Speaker { context, hum, chop, volume } = @speaker else return
  if @is_muted or spin == 0.0 { return }
  now = context.current_time
  hum.frequency.set_target_at_time(45.0 + 50.0 * spin, now, 0.05)
  chop.frequency.set_target_at_time(8.0 + 16.0 * spin, now, 0.05)
  volume.gain.cancel_scheduled_values(now)
  volume.gain.set_target_at_time(0.07 * spin * (0.25 + 0.75 * air), now, 0.04)
  volume.gain.set_target_at_time(0.0, now + 0.15, 0.05)
}

pub fn play(cue: Cue) {
  match cue {
    :hop => note(160.0, 520.0, 0.0, 0.25)
    :touch => note(130.0, 55.0, 0.0, 0.14)
    :crash => for pitch in [190.0, 134.0, 87.0] { note(pitch, 28.0, 0.0, 0.8) }
    :discard => tune([587.3, 440.0, 293.7])
    :camp => tune([523.3, 784.0])
    :summit => tune([392.0, 523.3, 659.3, 784.0, 1046.5])
  }
}

fn tune(pitches: [F64]) {
  for index, pitch in pitches { note(pitch, pitch, 0.13 * F64(index), 0.7) }
}

// A note that slides from one pitch to another as it fades. The times are in seconds.
fn note(from: F64, to: F64, delay: F64, length: F64) {
  context = @speaker?.context else return
  if @is_muted { return }
  start = context.current_time + delay
  tone = OscillatorNode(context, type: :triangle)
  tone.frequency.set_value_at_time(from, start)
  tone.frequency.exponential_ramp_to_value_at_time(to, start + length)
  volume = GainNode(context)
  volume.gain.set_value_at_time(0.14, start)
  volume.gain.exponential_ramp_to_value_at_time(0.001, start + length)
  tone.connect(volume)
  volume.connect(context.destination)
  tone.start(start)
  tone.stop(start + length)
}
