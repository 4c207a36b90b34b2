// Plays the garden's tones, once a person has asked for them.
import browser
import ./rules/event { Event }
import ./tones { Tone }

pub var is_on = false

// A browser allows sound only after a click or a key press, so this is made when it's turned on.
var audio: AudioContext? = none

pub fn toggle() {
  if @audio is none and window.supports("AudioContext") { @audio = AudioContext() }
  @is_on = not @is_on
}

pub fn play(events: [Event]) {
  if not @is_on { return }
  context = @audio else return
  for tone in events.flat_map(tones.of) { play_tone(context, tone) }
}

fn play_tone(context: AudioContext, tone: Tone) {
  start = context.current_time + 0.01
  end = start + tone.seconds
  wave = OscillatorNode(context)
  wave.frequency.set_value_at_time(tone.hertz, start)
  wave.frequency.exponential_ramp_to_value_at_time(tone.hertz * tone.bend, end)

  envelope = GainNode(context)
  envelope.gain.set_value_at_time(0.0, start)
  envelope.gain.linear_ramp_to_value_at_time(tone.volume, start + 0.003)
  envelope.gain.exponential_ramp_to_value_at_time(0.0002, end)

  panner = StereoPannerNode(context, pan: tone.pan)
  wave.connect(envelope)
  envelope.connect(panner)
  panner.connect(context.destination)
  wave.start(start)
  wave.stop(end)
}
