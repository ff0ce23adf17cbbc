// Every sound is made on the spot, from a tone or from filtered noise.
import browser
import random
import ./rules/cues { Cue }
import ./saved

// Each tree that ripens rings the next note of this scale.
const chimes = [523.3, 587.3, 659.3, 784.0, 880.0, 1046.5]

const noise_rate = 22050

data Speaker { context: AudioContext, noise: AudioBuffer }

// A browser allows sound only after a press, so this is made for the first cue.
var speaker: Speaker? = none

// `count` is how many times the cue has come today.
pub fn play(cue: Cue, count: Int) {
  if saved.is_muted or not window.supports("AudioContext") { return }
  if @speaker is none {
    @speaker = Speaker { context: AudioContext(), noise: white_noise() }
  }

  out = @speaker else return
  match cue {
    :wingbeat => out.rush(700.0, 90.0, 0.5, 0.4)
    :scoop => out.tone(260.0, 620.0, 0.07, 0.45)
    :thunder => out.rush(260.0, 45.0, 1.0, 2.6)
    :ripened => out.tone(chimes[count % chimes.size], chimes[count % chimes.size], 0.06, 0.9)
    :spoiled => out.tone(170.0, 90.0, 0.2, 0.3)
    :scrape => out.rush(3200.0, 300.0, 0.45, 0.5)
    :homecoming => for pitch in [261.6, 329.6, 392.0, 523.3] { out.tone(pitch, pitch, 0.07, 2.2) }
  }
}

fn white_noise() -> AudioBuffer {
  var rng = random.new(1)
  samples = List.filled_by(3 * noise_rate, _ => F32(2.0 * rng.float() - 1.0))
  buffer = AudioBuffer(length: samples.size, sample_rate: noise_rate)
  buffer.copy_to_channel(samples, 0)
  buffer
}

// A note that slides from one pitch to another.
fn Speaker.tone(self, from: F64, to: F64, loudness: F64, seconds: F64) {
  source = OscillatorNode(@context, type: :triangle)
  @slide(source.frequency, from, to, seconds)
  source.connect(@envelope(loudness, seconds))
  source.start()
  source.stop(@context.current_time + seconds)
}

// Noise, through a filter that closes from one pitch to another.
fn Speaker.rush(self, from: F64, to: F64, loudness: F64, seconds: F64) {
  source = AudioBufferSourceNode(@context, buffer: @noise)
  filter = BiquadFilterNode(@context, type: :lowpass)
  @slide(filter.frequency, from, to, seconds)
  source.connect(filter)
  filter.connect(@envelope(loudness, seconds))
  source.start()
  source.stop(@context.current_time + seconds)
}

fn Speaker.slide(self, pitch: AudioParam, from: F64, to: F64, seconds: F64) {
  pitch.set_value_at_time(from, @context.current_time)
  pitch.exponential_ramp_to_value_at_time(to, @context.current_time + seconds)
}

// A sound swells quickly, so that it doesn't click, and then dies away.
fn Speaker.envelope(self, loudness: F64, seconds: F64) -> GainNode {
  (volume, now) = (GainNode(@context), @context.current_time)
  volume.gain.set_value_at_time(0.0, now)
  volume.gain.linear_ramp_to_value_at_time(loudness, now + 0.04)
  volume.gain.exponential_ramp_to_value_at_time(0.001, now + seconds)
  volume.connect(@context.destination)
  volume
}
