// Mixes the two bars into a WAV file that loops without a seam.
import ../music/hits { Hit }
import ../music/pattern { step_count }
import ../music/tempo { Tempo, step_length }
import ./synth { Voice, note_for, sample_rate, samples_of }

const bytes_per_sample = 2
const loudest_sample = 30_000.0

pub fn wav_of(hits: [Hit], tempo: Tempo) -> List<u8> {
  samples = mix(hits, tempo)
  peak = samples.map(sample => sample.abs()).max() else panic("two bars have samples")
  gain = if peak == 0.0 { 0.0 } else { loudest_sample / peak }

  var file = header(u32(samples.size * bytes_per_sample))
  for sample in samples {
    file.put_le16(u16.wrap((sample * gain).round().to_int_clamped()))
  }

  file
}

// Whatever rings on past the end is folded into the beginning, as it's heard when the loop repeats.
fn mix(hits: [Hit], tempo: Tempo) -> List<F64> {
  voices = Voice.all.map(voice => samples_of(voice))
  length = sample_at(step_count, tempo)
  var mixed = List.filled(length, 0.0)
  for hit in hits {
    note = note_for(hit)
    start = sample_at(hit.step, tempo)
    for i, sample in voices[Int(note.voice)] {
      mixed[(start + i) % length] += F64(sample) * note.volume
    }
  }

  mixed
}

fn sample_at(step: Int, tempo: Tempo) -> Int { step_length(tempo) * step * sample_rate / 1s }

fn header(data_size: u32) -> List<u8> {
  var bytes = List<u8>()
  bytes.extend("RIFF")
  bytes.put_le32(36 + data_size)  // This is the size of the rest of the file.
  bytes.extend("WAVEfmt ")
  bytes.put_le32(16)  // This is the size of the next six fields.
  bytes.put_le16(1)   // The samples are plain integers.
  bytes.put_le16(1)   // There's one channel.
  bytes.put_le32(sample_rate)
  bytes.put_le32(sample_rate * bytes_per_sample)
  bytes.put_le16(bytes_per_sample)
  bytes.put_le16(8 * bytes_per_sample)
  bytes.extend("data")
  bytes.put_le32(data_size)
  bytes
}
