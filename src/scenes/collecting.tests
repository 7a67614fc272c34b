// All that's kept becomes exact, in the producer's order, and `left` says how much is to come.
import server/scenarios { kill, power_loss, set_disk_fault, start, wait }
import ../main { with_server }
import ./helpers { deliver, exact_reply, with_patchy_verse }

with scenarios

test "gaps and detail are requested in the producer's order, and again if they don't come" {
  with_server((sender, producer) => {
    sender.record(1)
    sender.record(2, heard: [1, 3])
    producer.expect_ok(["passage a 2 1:0-10", "passage b 1 2:768-1500", "reject 1 768-1500"])

    expect sender.ask("poll 100000") == "ok"  // Nothing has been earned yet.
    wait(100ms)
    expect sender.ask("poll 100000").lines() == [
      "ok", "upper 2 2-3", "lower 2 2-4", "lower 1 0-1", "upper 2 0-1", "lower 1 1-2",
      "lower 2 0-2",
    ]

    sender.sing("lower", 2, [0, 1, 2, 3])
    expect sender.ask("poll 100000") == "ok"
    wait(1s)
    expect sender.ask("poll 100000") == "ok\nupper 2 2-3\nlower 1 0-1\nupper 2 0-1\nlower 1 1-2\n"
  })
}

test "what the sender has lost is reported, and doesn't hold up the rest" {
  with_server((sender, producer) => {
    sender.record(1)
    producer.expect_ok(["passage a 1 1:0-385", "passage b 2 1:0-384"])

    expect sender.ask("lost 1 1-5") == "refused past_the_end"
    sender.expect_ok(["lost 1 1-2"])
    expect sender.ask("wanted 1") == "ok\n3\n"
    deliver(edit sender, seconds: 3)
    expect sender.ask("wanted 1") == "ok\n0\n"
    expect producer.ask("report") == "ok\na stuck 1 1 48000 1 385\nb finished 2 2 48000 1 384\n"
    expect producer.ask("takes") == "ok\n1 stuck 48000 1 12 1500 4 3\n"
    expect sender.ask("erasable 1 0") == "ok\n0-1\n2-4\n"

    sender.expect_ok(["found 1"])
    deliver(edit sender, seconds: 2)
    expect producer.ask("takes") == "ok\n1 finished 48000 1 12 1500 4 4\n"
  })
}

test "whatever fails, a kept take becomes exact in the end" {
  with_server((sender, producer) => {
    sender.record(1, frames: 400, heard: [])
    simulate(() => deliver(edit sender, seconds: 2))

    deliver(edit sender, seconds: 4)
    expect sender.ask("erasable 1 0") == "ok\n0-2\n"
    power_loss()
    start([])
    for block in 0..2 {
      expect producer.ask_for_bytes("listen 1 {block}") == exact_reply(1, block)
    }
  })
}

test "while the store takes no audio, the sender is told that it's down" {
  with_server((sender, producer) => {
    sender.record(1)
    set_disk_fault(:error)
    for block in [0, 1] { sender.sing("lower", 1, [block]) }
    wait(30s)
    for request in ["poll 0", "begin 2 48000 1 12 100000"] { expect sender.ask(request) == "down" }
    expect producer.ask("takes") == "ok\n1 collecting 48000 1 12 1500 4 0\n"

    set_disk_fault(:ok)
    wait(30s)
    sender.expect_ok(["poll 0", "begin 2 48000 1 12 100000"])
    expect producer.ask_for_bytes("listen 1 1") == exact_reply(1, 1)
  })
}

// ## What's left

test "only the producer may ask what's left of a passage, but either role of the session" {
  with_patchy_verse((sender, producer) => {
    expect producer.ask("left chorus") == "refused no_such_passage"
    expect sender.ask("left verse") == "refused not_allowed"
    expect sender.ask("left") == "ok\n2 3 0 4122 0\n"

    // A take counts only once it has ended.
    sender.expect_ok(["begin 3 48000 2 12 200000"])
    sender.sing("upper", 3, [0, 2])
    expect producer.ask("left") == "ok\n2 3 0 4122 0\n"
    sender.expect_ok(["end 3 500"])
    expect producer.ask("left") == "ok\n3 5 0 6870 0\n"
  })
}

test "what's left of a passage counts each block once, until it's stored or lost" {
  with_patchy_verse((sender, producer) => {
    expect producer.ask("left verse") == "ok\n1 3 0 2748 0\n"
    producer.expect_ok(["passage intro 0 2:0-768"])
    for requested in [0, 6] {
      expect sender.poll(1_000_000).size == requested
      expect producer.ask("left intro") == "ok\n2 0 0 1869 0\n"
      expect producer.ask("left verse") == "ok\n1 3 0 2748 1374\n"
      wait(100ms)
    }

    sender.expect_ok(["lost 2 1-2"])
    expect producer.ask("left intro") == "ok\n1 0 1 1374 0\n"
    expect producer.ask("left verse") == "ok\n0 3 1 2253 1374\n"

    producer.expect_ok(["drop intro", "reject 2 0-384"])
    kill()
    start([])
    for request in ["left verse", "left"] { expect producer.ask(request) == "ok\n0 3 1 2253 0\n" }
  })
}

test "`wanted`, `left` and `poll` all leave out what's stored, lost or rejected" {
  with_server((sender, producer) => {
    sender.record(1, frames: 3840, heard: [0, 1, 3, 4, 5, 6, 7])
    sender.sing("lower", 1, [0, 2])
    sender.expect_ok(["lost 1 3-5"])
    producer.expect_ok(["reject 1 2304-3500"])

    expect sender.ask("wanted 1") == "ok\n4\n"
    expect sender.ask("left") == "ok\n2 2 2 3435 0\n"
    expect sender.ask("erasable 1 0") == "ok\n0-1\n6-9\n"
    expect sender.ask("poll 1000000") == "ok"  // Nothing has been earned yet.
    wait(100ms)
    expect sender.ask("poll 1000000")
      == "ok\nupper 1 2-3\nupper 1 9-10\nlower 1 1-2\nlower 1 5-6\nlower 1 9-10\n"
  })
}
