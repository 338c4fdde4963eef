// Rings the next note of an endless scale each time that the monks gain a flight.
import browser
import ./finale
import ./scale { Partial, note }

pub var is_on = false

// A browser allows sound only after a click or a key press, so this is made when it's asked for.
var audio: AudioContext? = none

pub fn toggle() {
  if @audio is none and window.supports("AudioContext") { @audio = AudioContext() }
  @is_on = not @is_on
}

task ring_as_they_climb {
  run while @is_on and finale.has_monks
  restart on finale.climbed

  context = @audio else return
  for partial in note(finale.climbed) { strike(context, partial) }
}

fn strike(context: AudioContext, partial: Partial) {
  now = context.current_time
  tone = OscillatorNode(context, frequency: partial.frequency)
  volume = GainNode(context, gain: 0.0)
  volume.gain.set_target_at_time(0.07 * partial.loudness, now, 0.01)
  volume.gain.set_target_at_time(0.0, now + 0.08, 0.55)
  tone.connect(volume)
  volume.connect(context.destination)
  tone.start(now)
  tone.stop(now + 4.0)
}
