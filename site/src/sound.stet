// A music box, which plays a note for each piece of news.
import browser
import storage
import ./rules/flight { Outcome }
import ./rules/news { News }

live saved_muting = storage.slot("is_muted", false)
pub live is_on = not @saved_muting.value

var audio: AudioContext? = none

// A browser allows sound only after a gesture, which for a finger is its lift. It may also silence
// the page later, until the next one.
task wake_at_each_gesture {
  loop {
    await Window.wait_for(["pointerdown", "pointerup", "click", "keydown"])
    if @is_on { wake() }
  }
}

// The browser doesn't answer until it allows sound, so a later gesture has to ask again.
action wake() {
  restart if running

  if @audio is none and window.supports("AudioContext") { @audio = AudioContext() }
  context = @audio else return
  if context.state != :running {
    await context.resume() catch _ { return }
  }
}

pub fn toggle() { @saved_muting.set(@is_on) }

// The larger a flock has grown, the higher its note.
pub fn announce(item: News) {
  match item {
    :joined(_, size) => play([size / 5], 0.05)
    :slipped(_) => play([1, -1], 0.04)
    :strayed(_) => play([-5], 0.05)
  }
}

pub fn conclude(outcome: Outcome) {
  match outcome {
    :home => play([0, 2, 3, 5, 3, 5, 7, 8, 10], 0.1)
    :too_late => play([2, 1, 0, -1], 0.07)
    :in_flight => return
  }
}

// The notes are steps of a pentatonic scale from C, so any that overlap still sound well.
fn frequency_of(step: Int) -> F64 {
  semitones = 12 * step.floor_div(5) + [0, 2, 4, 7, 9][step.floor_mod(5)]
  261.63 * (F64(semitones) / 12.0).exp2()
}

expect frequency_of(4).is_near(440.0, 0.1) and frequency_of(-1).is_near(220.0, 0.1)

fn play(steps: [Int], loudness: F64) {
  if not @is_on { return }
  context = @audio else return

  // Its clock stands still while it's silenced, so the notes would pile up and all sound at once.
  if context.state != :running { return }
  for index, step in steps {
    start = context.current_time + F64(index) * 0.13
    tone = OscillatorNode(context, frequency: frequency_of(step), type: :triangle)
    volume = GainNode(context, gain: 0.0)
    volume.gain.set_value_at_time(0.0, start)
    volume.gain.linear_ramp_to_value_at_time(loudness, start + 0.01)
    volume.gain.exponential_ramp_to_value_at_time(0.0005, start + 1.2)
    tone.connect(volume)
    volume.connect(context.destination)
    tone.start(start)
    tone.stop(start + 1.2)
  }
}
