// A few soft notes for what each step does. They're off until someone asks for them.
import browser
import ./outcome { Outcome }

pub var is_on = false
var audio: AudioContext? = none

// A browser allows sound only after a press, so its context is made here.
pub fn toggle() {
  if @audio is none and window.supports("AudioContext") { @audio = AudioContext() }
  @is_on = not @is_on
  play([784.0])
}

pub fn accompany(outcome: Outcome) {
  walker = outcome.step.walker
  play([440.0 / F64(walker.weight)])
  if outcome.remains() == 0 { play([2093.0, 1568.0, 1175.0], after: 0.15) }
  if outcome.after.is_delivered(walker) { play([523.0, 659.0, 784.0, 1047.0], after: 0.4) }
  if not outcome.stranded.is_empty() { play([311.0, 233.0], after: 0.5) }
  if not outcome.rescued.is_empty() { play([880.0, 698.0, 880.0, 698.0], after: 1.0) }
}

// Plays each frequency in turn, starting `after` that many seconds.
fn play(frequencies: [F64], after: F64 = 0.0) {
  if not @is_on { return }
  context = @audio else return
  for i, frequency in frequencies {
    start = context.current_time + after + 0.11 * F64(i)
    tone = OscillatorNode(context, frequency: frequency, type: :triangle)
    volume = GainNode(context)
    volume.gain.set_value_at_time(0.1, start)
    volume.gain.exponential_ramp_to_value_at_time(0.001, start + 0.4)
    tone.connect(volume)
    volume.connect(context.destination)
    tone.start(start)
    tone.stop(start + 0.4)
  }
}
