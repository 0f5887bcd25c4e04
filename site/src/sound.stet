// The game's sounds, which are all made here: a pan pipe, a drum and the hiss of reeds.
import browser
import random
import storage
import ./rules/game { Game, Outcome }
import ./rules/seasons

// A pentatonic scale on A, in hertz.
const scale = [220.0, 261.63, 293.66, 329.63, 392.0, 440.0, 523.25, 587.33, 659.25, 783.99, 880.0]

live muted = storage.slot("fresh-reeds-muted", false)
pub live is_muted = @muted.value

var audio: AudioContext? = none
var noise: AudioBuffer? = none

// A browser allows sound only after a click, which a finger going down on the canvas isn't yet.
// So this is called from the buttons that start and resume a game.
pub action wake() {
  restart if running

  if @audio is none and window.supports("AudioContext") { @audio = AudioContext() }
  context = @audio else return
  await context.resume() catch _ { return }
}

pub fn toggle() { @muted.set(not @is_muted) }

// `game` is as the turn left it.
pub fn play_turn(outcome: Outcome, game: Game) {
  if @is_muted { return }
  context = @audio else return

  landing = context.current_time + 0.15
  drum(context, landing)
  hiss(context, landing, 2600.0, 0.18)
  if not outcome.change.drifted.is_empty() { hiss(context, landing + 0.35, 500.0, 0.9) }
  for beat, note in tune(outcome, game) {
    pipe(context, landing + 0.1 + 0.15 * F64(beat), scale[note])
  }
}

// Steps of the scale. Good news climbs, higher with each mend in a run, and bad news falls.
fn tune(outcome: Outcome, game: Game) -> List<Int> {
  if game.is_over() { return [8, 7, 6, 5, 4, 3, 1, 0] }
  if outcome.lacked_room() { return [5, 3, 1, 0] }
  if outcome.columns_lost > 0 or not outcome.change.drifted.is_empty() { return [3, 1] }
  if not outcome.ashore.is_empty() { return [3, 5, 6, 8] }
  if seasons.is_first_of_season(game.turn) { return [5, 6, 8, 7, 9, 10] }
  if outcome.is_mend { [4 + game.mends, 6 + game.mends] } else { [] }
}

// A volume that swells at `start`, and has died away `length` seconds later.
fn envelope(context: AudioContext, start: F64, peak: F64, length: F64) -> GainNode {
  volume = GainNode(context, gain: 0.0)
  volume.gain.set_value_at_time(0.0, start)
  volume.gain.linear_ramp_to_value_at_time(peak, start + min(length * 0.08, 0.04))
  volume.gain.exponential_ramp_to_value_at_time(0.001, start + length)
  volume.connect(context.destination)
  volume
}

fn pipe(context: AudioContext, start: F64, frequency: F64) {
  tone = OscillatorNode(context, frequency: frequency, type: :triangle)
  tone.connect(envelope(context, start, 0.16, 0.6))
  tone.start(start)
  tone.stop(start + 0.6)
  hiss(context, start, frequency * 2.0, 0.12)
}

fn drum(context: AudioContext, start: F64) {
  tone = OscillatorNode(context, type: :sine)
  tone.frequency.set_value_at_time(150.0, start)
  tone.frequency.exponential_ramp_to_value_at_time(50.0, start + 0.18)
  tone.connect(envelope(context, start, 0.4, 0.22))
  tone.start(start)
  tone.stop(start + 0.22)
}

fn hiss(context: AudioContext, start: F64, frequency: F64, length: F64) {
  band = BiquadFilterNode(context, type: :bandpass, frequency: frequency)
  band.connect(envelope(context, start, 0.14, length))
  if @noise is none { @noise = second_of_noise(context) }
  source = AudioBufferSourceNode(context, buffer: @noise)
  source.connect(band)
  source.start(start)
  source.stop(start + length)
}

fn second_of_noise(context: AudioContext) -> AudioBuffer {
  var static = random.new(1)
  samples = List.filled_by(16000, _ => F32(static.float() * 2.0 - 1.0))
  buffer = context.create_buffer(1, samples.size, samples.size)
  buffer.copy_to_channel(samples, 0)
  buffer
}
