// Only the sender can supply audio, and only the producer can choose, reject or hear it.
import server/scenarios { kill, start }
import ../clients { producer_key, sender_key }
import ../main { with_server }

with scenarios

test "a datagram that isn't properly signed gets no reply" {
  with_server((sender, _) => {
    sender.expect_ok(["begin 1 48000 1 12 100000"])
    datagram = sender.seal("end 1 1000")
    for at in 0..datagram.size {
      var forged = copy datagram
      forged[at] ^= 3  // In the first byte, this turns S into P.
      expect sender.exchange(forged).is_empty()
      expect sender.exchange(datagram[..at]).is_empty()
    }

    expect sender.ask("begin 2 48000 1 12 100000") == "refused still_live"
  })
}

test "one role's key doesn't sign for the other" {
  with_server((sender, _) => {
    var as_producer = clients.forger('P', sender_key)
    var as_sender = clients.forger('S', producer_key)
    sender.record(1)
    for request in ["listen 1 0", "reject 1 0-1500"] { expect as_producer.ask(request) == "" }
    expect as_sender.ask("begin 2 48000 1 12 100000") == ""
    expect sender.ask("takes") == "ok\n1 collecting 48000 1 12 1500 4 0\n"
  })
}

test "a request that's overtaken, repeated or from before a restart does nothing" {
  with_server((sender, _) => {
    expect sender.ask("end 1 1000") == "refused no_such_take"
    overtaken = sender.seal("end 1 1000")
    repeated = sender.seal("end 1 1000")
    expect sender.exchange(repeated).contains("refused no_such_take")
    sender.expect_ok(["begin 1 48000 1 12 100000"])
    for stale in [overtaken, repeated] { expect sender.exchange(stale).size == 33 }

    unsent = sender.seal("end 1 1000")
    kill()
    start([])
    expect sender.exchange(unsent).size == 33
    expect sender.ask("begin 2 48000 1 12 100000") == "refused still_live"
  })
}

test "audio counts only if the sender signed it in this run of the server" {
  with_server((sender, producer) => {
    sender.expect_ok(["begin 1 48000 1 12 100000"])
    expect producer.ask("listen 1 0") == "ok\nmissing\n"
    producer.sing("upper", 1, [0])
    kill()
    start([])
    sender.sing("upper", 1, [0])
    expect producer.ask("listen 1 0") == "ok\nmissing\n"
  })
}

test "neither role can make the other's requests" {
  with_server((sender, producer) => {
    for request in [
      "begin 1 48000 1 12 100000",
      "end 1 9",
      "poll 9",
      "lost 1 0-1",
      "found 1",
      "erasable 1 0",
      "wanted 1",
    ] {
      expect producer.ask(request) == "refused not_allowed"
    }

    for request in [
      "passage a 1 1:0-1", "drop a", "reject 1 0-1", "listen 1 0", "report", "master a 1 0",
      "audition a 1 0", "trim 1",
    ] {
      expect sender.ask(request) == "refused not_allowed"
    }
  })
}
