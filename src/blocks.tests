import ./singer

fn half(samples: [Int], layer: Layer, format: Format) -> Half {
  packed = singer.packed(samples, layer.name, format.live_bits)
  Half { layer, checksum: singer.checksum(samples), packed }
}

test "the two layers make the exact block, wherever it's split and in either order" {
  format = Format { rate: 48_000, channels: 1, live_bits: each(1..24) }
  var samples = singer.samples(1, 0)
  for at, extreme in [-8_388_608, -1, 0, 8_388_607] { samples[at] = extreme }

  upper = half(samples, :upper, format)
  lower = half(samples, :lower, format)
  expect upper.packed.size == format.layer_size(:upper)
  expect combine(format, upper, lower) == :completes(singer.pcm(samples))
  expect combine(format, lower, upper) == :completes(singer.pcm(samples))

  step = 1 << (24 - format.live_bits)
  rough = singer.pcm(samples.map(sample => sample.floor_div(step) * step))
  expect sound_of(:partial(upper), format) == Sound { quality: :rough, pcm: rough }
}

test "a layer with a wrong bit never makes an exact block" (at: u16, bit: u8) {
  format = Format { rate: 48_000, channels: 1, live_bits: 12 }
  samples = singer.samples(1, 0)
  var lower = half(samples, :lower, format)
  lower.packed[Int(at) % lower.packed.size] ^= u8(1) << (bit % 8)
  expect combine(format, half(samples, :upper, format), lower) == :disagrees
}

test "one layer twice isn't exact, even for silence" {
  format = Format { rate: 48_000, channels: 1, live_bits: 12 }
  upper = half(List.filled(384, 0), :upper, format)
  expect combine(format, upper, upper) == :repeats
}
