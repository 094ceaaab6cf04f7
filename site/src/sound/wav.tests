import test_tabs { open_tab }

// At 150 beats a minute, a step is a tenth of a second.
const samples_per_step = 4410

test "a hit starts on its step, and rings on into the top of the loop" {
  samples = mix([Hit { drummer: :player, step: 31, sound: :bass, is_accented: true }], 150)
  expect samples.size == 32 * samples_per_step
  expect samples[6 * samples_per_step..31 * samples_per_step].all(sample => sample == 0.0)
  expect samples[31 * samples_per_step + 1] != 0.0
  expect samples[..samples_per_step].any(sample => sample > 0.01)
}

test "the download is two bars long, and has the tenant in it" with test_tabs {
  tab = open_tab("/#B-------------------------------.150.1.5.0.0_1_16_17_0")
  tab.click("Download the loop")
  file = tab.downloads()[0].body
  expect file.size == 44 + 2 * 32 * samples_per_step
  expect file.starts_with("RIFF")
    and file.le32(4) == u32(file.size - 8)
    and file.le32(40) == u32(file.size - 44)

  knock = 44 + 2 * 16 * samples_per_step
  expect file[knock - 100..knock].all(byte => byte == 0)
    and file[knock..knock + 100].any(byte => byte != 0)
}
