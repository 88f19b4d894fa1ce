// The shop's noises, each of which is one sliding tone.
import browser
import storage
import ./scene/playback { Cue }

pub data Tone { wave: OscillatorType, from_hertz: F64, to_hertz: F64, seconds: F64, volume: F64 }

table tone_for(cue: Cue) -> Tone {
  :chop => Tone { wave: :triangle, from_hertz: 340.0, to_hertz: 50.0, seconds: 0.1, volume: 0.4 }
  :coin => Tone { wave: :sine, from_hertz: 1560.0, to_hertz: 1580.0, seconds: 0.6, volume: 0.1 }
  :gulp => Tone { wave: :sine, from_hertz: 110.0, to_hertz: 420.0, seconds: 0.22, volume: 0.35 }
}

live muting = storage.slot("muted", false)
pub live is_muted = @muting.value

pub fn toggle() { @muting.set(not @is_muted) }

pub fn make(cue: Cue) {
  if @is_muted { return }
  Speaker.start(tone_for(cue))
}

// A test can't hear the browser, so it listens here.
pub port Speaker {
  start(tone: Tone)
}

pub data BrowserSpeaker {}

pub BrowserSpeaker is Speaker {
  fn start(self, tone: Tone) { start_tone(tone) }
}

// A browser only allows sound after a click or a key press, so this is made for the first noise.
var audio: AudioContext? = none

fn start_tone(tone: Tone) {
  if @audio is none and window.supports("AudioContext") { @audio = AudioContext() }
  context = @audio else return
  start = context.current_time
  end = start + tone.seconds
  source = OscillatorNode(context, type: tone.wave)
  source.frequency.set_value_at_time(tone.from_hertz, start)
  source.frequency.exponential_ramp_to_value_at_time(tone.to_hertz, end)
  fader = GainNode(context)
  fader.gain.set_value_at_time(tone.volume, start)
  fader.gain.exponential_ramp_to_value_at_time(0.001, end)
  source.connect(fader)
  fader.connect(context.destination)
  source.start(start)
  source.stop(end)
}
