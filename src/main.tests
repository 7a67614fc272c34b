// A scene runs the real main on a simulated network, disk and clock. The files in scenes/ each have
// those for one rule.
import server/scenarios { checkpoint, kill, power_loss, run_command, send_sigterm, start, wait }
import ./clients { Client, producer_key, sender_key }
import ./model { Action, Model, Sent }

with scenarios

pub fn with_server(scene: fn(edit Client, edit Client)) {
  scenarios.run(
    main,
    settings: [
      "SENDER_KEY={sender_key}",
      "PRODUCER_KEY={producer_key}",
      "--listen",
      "127.0.0.1:8090",
    ],
    () => {
      var sender = clients.sender(), producer = clients.producer()
      scene(edit sender, edit producer)
    },
  )
}

test "the server stops promptly when it's told to" {
  with_server((sender, _) => {
    sender.expect_ok(["begin 1 48000 1 12 100000"])
    since = checkpoint()
    send_sigterm()
    expect since.exit_codes() == [0] and checkpoint().at - since.at < 1000
  })
}

// ## A whole session

type Actions = List<Action> where it.size <= 24
type FewActions = List<Action> where it.size <= 4

fn ok_with(lines: [Text]) -> Text {
  if lines.is_empty() { "ok" } else { "ok\n{lines.join("\n")}\n" }
}

fn expect_agreement(edit sender: Client, edit producer: Client, model: Model) {
  expect producer.ask("report") == ok_with(model.report())
  expect producer.ask("takes") == ok_with(model.takes())
  for take_id in 1..=3 {
    expect sender.ask("erasable {take_id} 0")
      == (model.erasable(take_id).map(runs => ok_with(runs)) else "refused no_such_take")
    expect sender.ask("wanted {take_id}") == model.count_wanted(take_id)
  }

  expect sender.ask("left") == model.left_of_all()
  for name in 0..=1 { expect producer.ask("left {name}") == model.left_of(name) }
  for (request, reply) in model.auditions() { expect producer.ask_for_bytes(request) == reply }

  // The waits let capacity build up, and earlier requests expire.
  for _ in 0..2 {
    expect sender.ask("poll {model.reserve()}") == "ok"
    wait(500ms)
  }

  expect sender.poll(model.reserve() + 1_000_000) == model.wanted()
}

fn expect_same_as_model(actions: [Action]) {
  with_server((sender, producer) => {
    var model = Model()
    opening: List<Action> = [:begin(1, 0), :end(1), :begin(2, 0)]
    for action in opening + actions {
      expected = model.apply(action)
      match action {
        :begin(_, _) | :end(_) | :lost(_, _) | :found(_) =>
          expect sender.ask(action.to_request()) == expected
        :passage(_, _, _, _) | :drop(_) | :reject(_, _) | :trim(_) =>
          expect producer.ask(action.to_request()) == expected
        :sing(take_id, block, singing) => for layer in singing.layers() {
          sender.sing(layer, take_id, [block])
        }
        :send(take_id, block, sent) => sender.send(sent.to_piece(take_id, block))
        :restart => {
          power_loss()
          start([])
        }
      }

      expect_agreement(edit sender, edit producer, model)
      if action is :sing(take_id, block, _) | :send(take_id, block, _) and expected == "ok" {
        expect producer.ask_for_bytes("listen {take_id} {block}") == model.listen(take_id, block)
      }
    }
  })
}

test "after any series of actions, every reply agrees with a plain model" (actions: Actions) {
  expect_same_as_model(actions)
}

// Few series of actions list a passage and then trim its take, so these all do.
test "after a trim, every reply agrees with the model" (
  kept: model.Stretch,
  before: FewActions,
  after: FewActions,
) {
  expect_same_as_model([Action.passage(0, 0, 1, kept)] + before + [Action.trim(1)] + after)
}

// Each is a piece, or else `found`.
type Arrivals = List<Sent?> where it.size <= 8

test "whatever pieces come for a block, the first stands" (arrivals: Arrivals, is_live: Bool) {
  take_id: model.SmallTake = if is_live { 2 } else { 1 }
  actions = arrivals.map(arrival => {
    if arrival is some(sent) { Action.send(take_id, 0, sent) } else { Action.found(take_id) }
  })

  expect_same_as_model(actions + [Action.end(take_id)])
}

// ## Who may do what

test "a datagram that isn't properly signed gets no reply" {
  with_server((sender, _) => {
    sender.expect_ok(["begin 1 48000 1 12 100000"])
    datagram = sender.seal("end 1 1000")
    for at in 0..datagram.size {
      var forged = copy datagram
      forged[at] ^= 3  // In the first byte, this turns S into P.
      expect sender.exchange(forged).is_empty()
      expect sender.exchange(datagram[..at]).is_empty()
    }

    expect sender.ask("begin 2 48000 1 12 100000") == "refused still_live"
  })
}

test "one role's key doesn't sign for the other" {
  with_server((sender, _) => {
    var as_producer = clients.forger('P', sender_key)
    var as_sender = clients.forger('S', producer_key)
    sender.record(1)
    for request in ["listen 1 0", "reject 1 0-1500"] { expect as_producer.ask(request) == "" }
    expect as_sender.ask("begin 2 48000 1 12 100000") == ""
    expect sender.ask("takes") == "ok\n1 collecting 48000 1 12 1500 4 0\n"
  })
}

test "a request that's overtaken, repeated or from before a restart does nothing" {
  with_server((sender, _) => {
    expect sender.ask("end 1 1000") == "refused no_such_take"
    overtaken = sender.seal("end 1 1000")
    repeated = sender.seal("end 1 1000")
    expect sender.exchange(repeated).contains("refused no_such_take")
    sender.expect_ok(["begin 1 48000 1 12 100000"])
    for stale in [overtaken, repeated] { expect sender.exchange(stale).size == 33 }

    unsent = sender.seal("end 1 1000")
    kill()
    start([])
    expect sender.exchange(unsent).size == 33
    expect sender.ask("begin 2 48000 1 12 100000") == "refused still_live"
  })
}

test "audio counts only if the sender signed it in this run of the server" {
  with_server((sender, producer) => {
    sender.expect_ok(["begin 1 48000 1 12 100000"])
    expect producer.ask("listen 1 0") == "ok\nmissing\n"
    producer.sing("upper", 1, [0])
    kill()
    start([])
    sender.sing("upper", 1, [0])
    expect producer.ask("listen 1 0") == "ok\nmissing\n"
  })
}

test "neither role can make the other's requests" {
  with_server((sender, producer) => {
    for request in [
      "begin 1 48000 1 12 100000",
      "end 1 9",
      "poll 9",
      "lost 1 0-1",
      "found 1",
      "erasable 1 0",
      "wanted 1",
    ] {
      expect producer.ask(request) == "refused not_allowed"
    }

    for request in [
      "passage a 1 1:0-1", "drop a", "reject 1 0-1", "listen 1 0", "report", "master a 1 0",
      "audition a 1 0", "trim 1",
    ] {
      expect sender.ask(request) == "refused not_allowed"
    }
  })
}

test "the server doesn't start with a key that's missing, short or shared" {
  keys = ["SENDER_KEY={sender_key}", "PRODUCER_KEY={each("", "short", sender_key)}"]
  scenarios.run(main, autostart: false, settings: [keys[0], keys[1]], () => {
    run = run_command("--listen 127.0.0.1:8090")
    expect run.exit_code == 2 and run.stderr.contains("PRODUCER_KEY")
  })
}
