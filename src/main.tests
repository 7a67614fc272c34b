// A scene runs the real main on a simulated network, disk and clock. The files in scenes/ each have
// those for one rule.
import server/scenarios { checkpoint, run_command, send_sigterm }
import ./clients { Client, producer_key, sender_key }

with scenarios

pub fn with_server(scene: fn(edit Client, edit Client)) {
  scenarios.run(
    main,
    settings: [
      "SENDER_KEY={sender_key}",
      "PRODUCER_KEY={producer_key}",
      "--listen",
      "127.0.0.1:8090",
    ],
    () => {
      var sender = clients.sender(), producer = clients.producer()
      scene(edit sender, edit producer)
    },
  )
}

test "the server stops promptly when it's told to" {
  with_server((sender, _) => {
    sender.expect_ok(["begin 1 48000 1 12 100000"])
    since = checkpoint()
    send_sigterm()
    expect since.exit_codes() == [0] and checkpoint().at - since.at < 1000
  })
}

test "the server doesn't start with a key that's missing, short or shared" {
  keys = ["SENDER_KEY={sender_key}", "PRODUCER_KEY={each("", "short", sender_key)}"]
  scenarios.run(main, autostart: false, settings: [keys[0], keys[1]], () => {
    run = run_command("--listen 127.0.0.1:8090")
    expect run.exit_code == 2 and run.stderr.contains("PRODUCER_KEY")
  })
}
