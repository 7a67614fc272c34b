// These tests run the real main on a simulated network, disk and clock.
import server/scenarios { checkpoint, power_loss, send_sigterm, start, udp_connect_to, write_bytes }

with scenarios

fn with_server(scene: fn()) {
  scenarios.run(main, settings: ["--listen", "127.0.0.1:8090"], scene)
}

fn ask(request: Str) -> Text {
  udp_connect_to("sender", 8090)
  write_bytes("sender", request, 1s).bytes().utf8_lossy()
}

test "one take is live at a time, even across a power failure" {
  with_server(() => {
    expect ask("begin 1 48000 1 12 100000") == "ok"
    power_loss()
    start([])
    expect ask("begin 2 48000 1 12 100000") == "refused still_live"
    expect ask("end 1 1000") == "ok"
    expect ask("begin 2 48000 1 12 100000") == "ok"
  })
}

test "a request can be repeated, but a take's number can't be used again" {
  with_server(() => {
    for _ in 0..2 { expect ask("begin 1 48000 1 12 100000") == "ok" }
    expect ask("begin 1 44100 1 12 100000") == "refused take_exists"
    for _ in 0..2 { expect ask("end 1 1000") == "ok" }
    expect ask("end 1 999") == "refused wrong_length"
    expect ask("end 2 1000") == "refused no_such_take"
    expect ask("begin 1 48000 1 12 100000") == "refused take_exists"
  })
}

test "a number that's out of range is refused" {
  with_server(() => {
    for request in ["begin 0 48000 1 12 100000", "begin 1 48000 1 24 900000", "end 1 -1", "sing"] {
      expect ask(request) == "refused malformed"
    }
  })
}

test "the server stops promptly when it's told to" {
  with_server(() => {
    expect ask("begin 1 48000 1 12 100000") == "ok"
    since = checkpoint()
    send_sigterm()
    expect since.exit_codes() == [0] and checkpoint().at - since.at < 1000
  })
}
