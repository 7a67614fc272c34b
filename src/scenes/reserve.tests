// Nothing else takes the live take's capacity, or costs it any audio.
import server/scenarios { checkpoint, kill, set_disk_fault, start, wait }
import ../clients { Client }
import ../main { with_server }
import ./helpers { with_patchy_verse }

with scenarios

test "a take has to reserve enough for its live stream" {
  with_server((sender, _) => {
    expect sender.ask("begin 1 48000 1 12 89874") == "refused reserve_too_small"
    sender.expect_ok(["begin 1 48000 1 12 89875"])
  })
}

// Polls for two seconds, and expects the requests to come to `rate`, less a part of a piece.
fn expect_requests_at(edit sender: Client, capacity: Int, rate: Int) {
  // An exchange takes simulated time too, and the server sees each poll somewhere within it.
  before_first = checkpoint().at
  var pieces = sender.poll(capacity).size
  after_first = checkpoint().at
  var before_last = after_first
  for _ in 0..40 {
    wait(50ms)
    before_last = checkpoint().at
    pieces += sender.poll(capacity).size
  }

  piece_cost = 576 + 111
  expect pieces * piece_cost * 1000 <= rate * (checkpoint().at - before_first)
  expect (pieces + 1) * piece_cost * 1000 > rate * (before_last - after_first)
}

test "old material fills the spare capacity but never the reserve, even after a restart" {
  with_server((sender, _) => {
    sender.record(1, frames: 4_800_000, heard: [])

    expect_requests_at(edit sender, capacity: 110_000, rate: 106_000)

    wait(10s)
    sender.expect_ok(["begin 2 48000 1 12 100000"])
    expect_requests_at(edit sender, capacity: 110_000, rate: 10_000)
    expect_requests_at(edit sender, capacity: each(100_000, 50_000), rate: 0)

    kill()
    start([])
    expect_requests_at(edit sender, capacity: 110_000, rate: 10_000)
  })
}

test "a very fast link is used in full only between takes" {
  with_server((sender, _) => {
    sender.record(1, frames: 48_000_000, heard: [])

    expect_requests_at(edit sender, capacity: 3_000_000, rate: 2_996_000)
    sender.expect_ok(["begin 2 48000 1 12 100000"])
    expect_requests_at(edit sender, capacity: 3_000_000, rate: 1_250_000)
  })
}

test "a take keeps its reserve whatever is said of an earlier one" {
  with_server((sender, _) => {
    sender.expect_ok([
      "begin 1 48000 1 12 100000",
      "end 1 480000",
      "begin 2 48000 1 12 100000",
      each("end 1 480000", "lost 1 0-1", "found 1"),
    ])

    expect_requests_at(edit sender, capacity: 100_000, rate: 0)
    expect sender.ask("begin 2 48000 1 12 90000") == "refused take_exists"
    expect sender.ask("begin 3 48000 1 12 90000") == "refused still_live"
    expect_requests_at(edit sender, capacity: 100_000, rate: 0)

    sender.expect_ok(["end 2 480000"])
    expect_requests_at(edit sender, capacity: 100_000, rate: 96_000)
  })
}

test "old material that's waiting for a slow disk doesn't cost the live take any audio" {
  set_time_limit(120s)
  with_server((sender, producer) => {
    sender.expect_ok(["begin 1 48000 1 12 100000", "end 1 4800000", "begin 2 48000 1 12 100000"])

    // On a link of 100 Mbit/s, this is less than a second of what the server requests.
    set_disk_fault(:slow(10m))
    packed = List.filled(576, u8(0))
    for block in 0..12_500 { sender.send(concat(["upper 1 {block} 0\n", packed])) }
    sender.sing("upper", 2, [0, 1, 2])

    set_disk_fault(:ok)
    wait(20m)
    expect producer.ask("takes 1") == "ok\n2 live 48000 1 12 1152 3 0\n"
  })
}

test "a flood of hearing and asking, behind a slow disk, doesn't cost the live take any audio" {
  with_patchy_verse((sender, producer) => {
    sender.expect_ok(["begin 3 48000 1 12 100000"])

    // The rest wait behind this change, until there's no room for more.
    set_disk_fault(:slow(10m))
    producer.send("passage tag 1 1:0-10")
    for block in 0..3 {
      for _ in 0..150 {
        for request in ["audition verse 1 384", "listen 3 0", "cuts verse", "left"] {
          producer.send(request)
        }
      }

      sender.sing("upper", 3, [block])
    }

    set_disk_fault(:ok)
    wait(30m)
    expect sender.ask("takes 2") == "ok\n3 live 48000 1 12 1152 3 0\n"
  })
}
