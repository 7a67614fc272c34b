// A take's life, from `begin` until it's finished.
import server/scenarios { power_loss, start }
import ../main { with_server }
import ../singer

with scenarios

test "one take is live at a time, even across a power failure" {
  with_server((sender, _) => {
    sender.expect_ok(["begin 1 48000 1 12 100000"])
    power_loss()
    start([])
    expect sender.ask("begin 2 48000 1 12 100000") == "refused still_live"
    sender.expect_ok(["end 1 1000", "begin 2 48000 1 12 100000"])
  })
}

test "a request can be repeated, but a take's number can't be used again" {
  with_server((sender, _) => {
    for _ in 0..2 { sender.expect_ok(["begin 1 48000 1 12 100000"]) }
    expect sender.ask("begin 1 44100 1 12 100000") == "refused take_exists"
    for _ in 0..2 { sender.expect_ok(["end 1 1000"]) }
    expect sender.ask("end 1 999") == "refused wrong_length"
    expect sender.ask("end 2 1000") == "refused no_such_take"
    expect sender.ask("begin 1 48000 1 12 100000") == "refused take_exists"
  })
}

test "a number that's out of range is refused" {
  with_server((sender, _) => {
    for request in ["begin 0 48000 1 12 100000", "begin 1 48000 1 24 900000", "end 1 -1", "sing"] {
      expect sender.ask(request) == "refused malformed"
    }
  })
}

test "a take that's sung past the limit can still be ended" {
  with_server((sender, _) => {
    sender.expect_ok(["begin 1 48000 1 12 100000"])
    piece = singer.piece("upper", 1, 1 << 20, singer.samples(1, 0))
    expect sender.exchange(sender.seal_with(u64.max_value(), piece)).is_empty()
    sender.expect_ok(["end 1 402653184"])
  })
}

test "either role can see how far each take has got" {
  with_server((sender, producer) => {
    sender.record(1)
    sender.expect_ok(["begin 2 48000 2 12 200000"])
    sender.sing("upper", 2, [0, 4])
    expect producer.ask("takes")
      == "ok\n1 collecting 48000 1 12 1500 4 0\n2 live 48000 2 12 960 2 0\n"
    expect sender.ask("takes 1") == "ok\n2 live 48000 2 12 960 2 0\n"
  })
}

test "a take is finished once it has ended, and its last kept frame is exact or rejected" {
  with_server((sender, producer) => {
    sender.expect_ok(["begin 1 48000 1 12 100000"])
    for layer in ["upper", "lower"] { sender.sing(layer, 1, [0]) }
    expect producer.ask("takes") == "ok\n1 live 48000 1 12 384 1 1\n"
    sender.expect_ok(["end 1 386"])
    producer.expect_ok(["reject 1 385-386"])
    expect producer.ask("takes") == "ok\n1 collecting 48000 1 12 386 1 1\n"
    producer.expect_ok(["reject 1 384-385"])
    expect producer.ask("takes") == "ok\n1 finished 48000 1 12 386 1 1\n"
  })
}
