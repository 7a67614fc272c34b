test "over any series of polls, no more is spent than the link had to spare" (
  capacity: Rate,
  reserve: Rate,
  polls: List<(u8, link.PacketSize)>,
) {
  var allowance = Allowance(), now = 0, spent = 0
  for (pause, size) in polls {
    now += Int(pause)
    allowance.earn(now, capacity, reserve)
    spent += allowance.spend(1_000_000, size) * size
    expect spent * 1000 <= max(capacity - reserve, 0) * now
  }
}

test "a sliver of spare capacity adds up to a packet" {
  var allowance = Allowance(), packets = 0
  for now in 0..=128_000 by 50 {
    allowance.earn(now, 4010, 4000)
    packets += allowance.spend(9, 1280)
  }

  expect packets == 1
}

test "an idle hour saves up a tenth of a second, and a new take cancels that" {
  var allowance = Allowance()
  for now in [0, 3_600_000] { allowance.earn(now, 104_000, 4000) }
  expect allowance.credit == (10_000 + 1280) * 1000
  allowance.earn(3_600_050, 104_000, 90_000)
  expect allowance.credit == 0
}
