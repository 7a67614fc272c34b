// `reject` and `trim` give up just what they should, and never what a listed passage needs.
import tasks
import server/scenarios { power_loss, start, wait }
import ../clients { Client }
import ../main { with_server }
import ../singer
import ./helpers { deliver }

with scenarios

test "a passage and a rejection never share a frame, even in a crossfade" {
  with_server((sender, producer) => {
    for take_id in [1, 2] { sender.record(take_id) }
    producer.expect_ok(["passage verse 1 1:0-700 ~50 2:700-1500"])
    for range in ["1 749-1500", "2 0-651"] {
      expect producer.ask("reject {range}") == "refused in_use"
    }

    producer.expect_ok(["reject 1 750-1500", "reject 2 0-650"])
    expect producer.ask("passage verse 1 1:0-700 ~51 2:700-1500") == "refused rejected"
    expect producer.ask("reject 1 750-1501") == "refused past_the_end"

    // Dropping a passage doesn't reject it.
    producer.expect_ok(["drop verse"])
    expect sender.ask("erasable 1 0") == "ok\n2-4\n"
  })
}

test "when one producer lists what another rejects, just one of them succeeds" {
  with_server((sender, _) => {
    sender.record(1)
    requests = ["passage verse 1 1:0-1500", "reject 1 0-1500"]
    replies = simulate(only: [], () => tasks.map_index(2, at => {
      var producer = clients.producer("producer-{at}")
      producer.ask(requests[at])
    }))

    erasable = sender.ask("erasable 1 0")
    expect (replies == ["ok", "refused in_use"] and erasable == "ok")
      or (replies == ["refused rejected", "ok"] and erasable == "ok\n0-4\n")
  })
}

// ## Trimming

// Takes 1 and 2 have ten blocks each, with only their upper bits.
fn with_two_rough_takes(scene: fn(edit Client, edit Client)) {
  with_server((sender, producer) => {
    for take_id in [1, 2] { sender.record(take_id, frames: 3840) }
    scene(edit sender, edit producer)
  })
}

const two_cut_verse = "passage verse 1 1:384-768 1:1536-2304"

fn expect_trimmed_to_verse(edit sender: Client, edit producer: Client) {
  expect sender.ask("erasable 1 0") == "ok\n0-1\n2-4\n6-10\n"
  expect sender.ask("erasable 2 0") == "ok"
  expect sender.ask("wanted 1") == "ok\n3\n"
  expect producer.ask("left") == "ok\n0 13 0 8931 0\n"
  rough = singer.samples(1, 0).map(sample => sample.floor_div(4096) * 4096)
  expect producer.ask_for_bytes("listen 1 0") == concat(["ok\nrough\n", singer.pcm(rough)])
}

test "a trim rejects what's outside the cuts, can be repeated, and outlasts a restart" {
  with_two_rough_takes((sender, producer) => {
    producer.expect_ok([two_cut_verse])
    for _ in 0..2 {
      producer.expect_ok(["trim 1"])
      expect_trimmed_to_verse(edit sender, edit producer)
    }

    power_loss()
    start([])
    expect_trimmed_to_verse(edit sender, edit producer)
  })
}

test "only what a trim kept is requested, and that finishes the passage and the take" {
  with_two_rough_takes((sender, producer) => {
    producer.expect_ok([two_cut_verse, "trim 1"])
    expect sender.ask("poll 1000000") == "ok"  // Nothing has been earned yet.
    wait(100ms)
    expect sender.ask("poll 1000000") == "ok\nlower 1 1-2\nlower 1 4-6\nlower 2 0-10\n"

    sender.sing("lower", 1, [1, 4, 5])
    expect producer.ask("report") == "ok\nverse finished 1 1 48000 1 1152\n"
    expect producer.ask("takes")
      == "ok\n1 finished 48000 1 12 3840 10 3\n2 collecting 48000 1 12 3840 10 0\n"
  })
}

test "a trim goes by frames, and earlier rejections stand" {
  with_two_rough_takes((sender, producer) => {
    producer.expect_ok(["reject 1 0-100", "passage verse 1 1:400-800", "trim 1"])
    expect sender.ask("erasable 1 0") == "ok\n0-1\n3-10\n"
    for cut in ["1:399-800", "1:400-801"] {
      expect producer.ask("passage tag 2 {cut}") == "refused rejected"
    }

    producer.expect_ok(["passage tag 2 1:400-800"])
  })
}

test "a trim goes by the whole list as it stands" {
  with_two_rough_takes((sender, producer) => {
    producer.expect_ok([
      "passage verse 1 1:0-768 2:1536-1920",
      "passage chorus 9 1:3456-3840 1:700-1152",
      "trim 1",
    ])
    expect sender.ask("erasable 1 0") == "ok\n3-9\n"
    producer.expect_ok(["trim 2"])
    expect sender.ask("erasable 2 0") == "ok\n0-4\n5-10\n"
    producer.expect_ok(["drop chorus"])
    expect sender.ask("erasable 1 0") == "ok\n3-9\n"
    producer.expect_ok(["trim 1"])
    expect sender.ask("erasable 1 0") == "ok\n2-10\n"
  })
}

test "only the producer can trim, and only an ended take that a passage uses" {
  with_two_rough_takes((sender, producer) => {
    producer.expect_ok(["passage verse 1 1:0-3840"])
    sender.expect_ok(["begin 3 48000 1 12 100000"])
    for (request, reason) in [
      ("trim 9", "no_such_take"),
      ("trim 3", "still_live"),
      ("trim 2", "unused"),
      ("trim", "malformed"),
      ("trim 1 2", "malformed"),
    ] {
      expect producer.ask(request) == "refused {reason}"
    }

    expect sender.ask("trim 1") == "refused not_allowed"
    producer.expect_ok(["trim 1"])
    expect producer.ask("left") == "ok\n0 20 0 13740 0\n"
  })
}

// Lists 1,024 cuts of take 1, of every other frame from `first` on.
fn list_every_other_frame(edit producer: Client, first: Int) {
  starts = List.filled_by(1024, at => first + 2 * at)
  for at, group in starts.chunks(32).list() {
    cuts = group.map(frame => "1:{frame}-{frame + 1}")
    producer.expect_ok(["passage p{at} 1 {cuts.join(" ")}"])
  }
}

test "a trim that would leave too many runs rejects nothing" {
  with_two_rough_takes((sender, producer) => {
    list_every_other_frame(edit producer, first: 1)
    expect producer.ask("trim 1") == "refused too_many"
    expect sender.ask("erasable 1 0") == "ok"
    producer.expect_ok(["passage head 1 1:0-1", "trim 1"])
    expect sender.ask("erasable 1 0") == "ok\n6-10\n"
  })
}

test "earlier rejections that a trim joins up count as one run" {
  with_two_rough_takes((sender, producer) => {
    list_every_other_frame(edit producer, first: 0)
    producer.expect_ok(["reject 1 3000-3001", "reject 1 3002-3003", "trim 1"])
    expect sender.ask("erasable 1 0") == "ok\n6-10\n"
  })
}

test "a trim keeps both sides of a crossfade, and not a frame more" {
  with_two_rough_takes((sender, producer) => {
    producer.expect_ok(["passage verse 1 1:0-768 ~2 2:768-1152", "trim 1", "trim 2"])
    expect sender.ask("erasable 1 0") == "ok\n3-10\n"
    expect sender.ask("erasable 2 0") == "ok\n0-1\n3-10\n"
    for cut in ["1:770-771", "2:765-766"] {
      expect producer.ask("passage tag 2 {cut}") == "refused rejected"
    }

    producer.expect_ok(["passage tag 2 1:768-770 2:766-768", "drop tag"])
    deliver(edit sender, seconds: 3)
    expect producer.ask("report") == "ok\nverse finished 1 1 48000 1 1152\n"
  })
}

test "whatever fails, a trim happens whole or not at all" {
  with_two_rough_takes((sender, producer) => {
    producer.expect_ok([two_cut_verse])
    reply = simulate(() => producer.ask("trim 1"))

    power_loss()
    start([])
    if reply != "ok" and sender.ask("erasable 1 0") == "ok" {
      expect producer.ask("left") == "ok\n0 20 0 13740 0\n"
    } else {
      expect_trimmed_to_verse(edit sender, edit producer)
    }
  })
}

test "when one producer lists what another trims, the passage is whole or refused" {
  with_two_rough_takes((sender, producer) => {
    producer.expect_ok([two_cut_verse])
    requests = ["passage tag 2 1:3456-3840", "trim 1"]
    replies = simulate(only: [], () => tasks.map_index(2, at => {
      var other = clients.producer("producer-{at}")
      other.ask(requests[at])
    }))

    erasable = sender.ask("erasable 1 0")
    expect (replies == ["ok", "ok"] and erasable == "ok\n0-1\n2-4\n6-9\n")
      or (replies == ["refused rejected", "ok"] and erasable == "ok\n0-1\n2-4\n6-10\n")
  })
}
