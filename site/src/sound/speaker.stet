// Plays notes through Web Audio. It's behind a port so that a test can hear what the page plays.
import browser
import ./synth { Note, Voice, sample_rate, samples_of }

pub port Speaker {
  // Gets ready to play. A browser allows that only after a click or a key press.
  wake()
  play(note: Note, time: Duration)

  // How long a note takes to reach the ear, which is noticeable with wireless headphones.
  latency() -> Duration
}

// The clock that `Speaker.play` goes by.
pub fn page_time() -> Duration { Clock.monotonic_micros() * 1us }

// When the sound that reaches the ear at this time left the page.
pub fn as_heard(time: Duration) -> Duration { time - Speaker.latency() }

// The audio clock moves in small jumps. Following those would make the rhythm uneven, so it's
// matched to the page's clock again only when they've drifted this many seconds apart.
const most_drift = 0.03

type Rig { context: AudioContext, output: AudioNode, buffers: List<AudioBuffer> }

var rig: Rig? = none

// How many seconds the audio clock is ahead of the page's.
var audio_lead = 0.0

pub data WebAudio {}

pub WebAudio is Speaker {
  fn wake(self) {
    if speaker.rig is none and window.supports("AudioContext") { speaker.rig = build_rig() }
    if speaker.rig is some(rig) and rig.context.state != :running { resume(rig.context) }
  }

  fn play(self, note: Note, time: Duration) {
    if speaker.rig is some(rig) { start_note(rig, note, audio_time(rig.context, time)) }
  }

  fn latency(self) -> Duration {
    context = speaker.rig?.context else return 0s
    if not context.supports("outputLatency") { return 0s }
    Duration.from_float_seconds(context.output_latency) else 0s
  }
}

action resume(context: AudioContext) {
  restart if running

  await context.resume()
}

fn build_rig() -> Rig {
  context = AudioContext()
  limiter = DynamicsCompressorNode(
    context,
    threshold: -3,
    knee: 0,
    ratio: 20,
    attack: 0.001,
    release: 0.001,
  )

  // A new limiter starts shut, and opens at the pace of its release. That's quick at first, or the
  // stroke that woke the speaker would be heard at half its volume.
  limiter.release.set_value_at_time(0.05, 0.02)
  limiter.connect(context.destination)
  buffers = Voice.all.map(voice => {
    samples = samples_of(voice)
    buffer = AudioBuffer(length: samples.size, sample_rate: sample_rate)
    buffer.copy_to_channel(samples, 0)
    buffer
  })

  Rig { context, output: limiter, buffers }
}

fn start_note(to: Rig, note: Note, seconds: F64) {
  source = AudioBufferSourceNode(to.context, buffer: to.buffers[Int(note.voice)])
  volume = GainNode(to.context, gain: note.volume)
  panner = StereoPannerNode(to.context, pan: note.pan)
  source.connect(volume)
  volume.connect(panner)
  panner.connect(to.output)
  source.start(seconds)
}

fn audio_time(context: AudioContext, time: Duration) -> F64 {
  now = page_time()
  if time <= now { return context.current_time }

  lead = context.current_time - now.float_seconds()
  if (lead - @audio_lead).abs() > most_drift { @audio_lead = lead }
  max(time.float_seconds() + @audio_lead, context.current_time)
}
