// The kitchen's sounds, which are all short synthesized notes.
import browser
import ./play/game { Cue }

// A browser allows sound only after a click or a key press, so this is made for the first note.
var audio: AudioContext? = none

pub fn play(cue: Cue) {
  match cue {
    :rattle => for k in 0..3 { note(190.0 + F64(k) * 47.0, F64(k) * 0.06, 0.12) }

    // The ratchet's pitch rises as the streaks shorten, so a dish can almost be solved by ear.
    :notch(streak_length) => note(880.0 / streak_length, 0.0, 0.09)
    :found => chime([659.3, 987.8])
    :served => chime([523.3, 659.3, 784.0, 1046.5, 1318.5])
  }
}

fn chime(frequencies: [F64]) {
  for k, frequency in frequencies { note(frequency, F64(k) * 0.1, 0.9) }
}

fn note(frequency: F64, delay: F64, seconds: F64) {
  if @audio is none and window.supports("AudioContext") { @audio = AudioContext() }
  context = @audio else return

  // A note would wait for a clock that's stopped, and then sound along with all the others.
  if context.state != :running { return }
  start = context.current_time + delay
  tone = OscillatorNode(context, frequency: frequency, type: :triangle)
  volume = GainNode(context)
  volume.gain.set_value_at_time(0.12, start)
  volume.gain.exponential_ramp_to_value_at_time(0.001, start + seconds)
  tone.connect(volume)
  volume.connect(context.destination)
  tone.start(start)
  tone.stop(start + seconds)
}

// A first drag by touch comes before sound is allowed, so the clock may have to be started later.
// If the browser stops it again, as for a phone call, the notes that were cut off go with it.
task mind_clock {
  run while @audio is some(context)

  window.on_pointerup(_ => wake(context))
  window.on_keydown(_ => wake(context))
  loop {
    _ = await context.next_statechange()
    if context.state != :running { discard(context) }
  }
}

// The browser doesn't answer this until it allows sound.
action wake(context: AudioContext) {
  restart if running

  await context.resume() catch _ {}
}

action discard(context: AudioContext) {
  overlap if running

  @audio = none
  await context.close() catch _ {}
}
