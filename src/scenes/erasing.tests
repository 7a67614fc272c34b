// Only what's on the studio's disk, or was rejected, may be erased.
import server/scenarios { power_loss, set_disk_fault, start, wait }
import ../main { with_server }
import ../singer
import ./helpers { exact_reply }

with scenarios

test "the sender may erase only blocks that are exact or wholly rejected" {
  with_server((sender, producer) => {
    sender.record(1)
    expect sender.ask("erasable 1 0") == "ok"
    sender.sing("lower", 1, [0])
    expect sender.ask("erasable 1 0") == "ok\n0-1\n"

    producer.expect_ok(["reject 1 385-1499"])
    expect sender.ask("erasable 1 0") == "ok\n0-1\n2-3\n"
    producer.expect_ok(["reject 1 1499-1500"])
    expect sender.ask("erasable 1 1") == "ok\n2-4\n"
    producer.expect_ok(["reject 1 384-385"])
    expect sender.ask("erasable 1 0") == "ok\n0-4\n"
  })
}

test "the list of what may be erased can be read to the end of the longest take" {
  with_server((sender, producer) => {
    sender.record(1, frames: 402_653_184, heard: [])

    producer.expect_ok(["reject 1 0-402653184"])
    expect sender.ask("erasable 1 0") == "ok\n0-1048576\n"
    expect sender.ask("erasable 1 1048576") == "ok"
  })
}

type TakeBlocks = Int where 1 <= it <= 1 << 20

test "wherever a page of `erasable` ends, the next can be asked for" (blocks: TakeBlocks) {
  with_server((sender, producer) => {
    sender.record(1, frames: 384 * blocks, heard: [])

    producer.expect_ok(["reject 1 0-{384 * blocks}"])
    expect sender.ask("erasable 1 {blocks - 1}") == "ok\n0-{blocks}\n"
    expect sender.ask("erasable 1 {blocks}") == "ok"
  })
}

test "nothing takes back a rejection, or the permission to erase" {
  with_server((sender, producer) => {
    sender.record(1)
    sender.sing("lower", 1, [0])
    producer.expect_ok(["reject 1 768-1500"])

    sender.expect_ok(["lost 1 0-4", "found 1", "end 1 1500", "begin 2 48000 1 12 100000"])

    producer.expect_ok(["reject 1 800-900", "passage a 1 1:0-768", "drop a"])

    for block in [0, 2] {
      sender.send(singer.piece("lower", 1, block, singer.samples(7, 7)))
    }

    power_loss()
    start([])
    expect sender.ask("erasable 1 0") == "ok\n0-1\n2-4\n"
    expect producer.ask("passage a 1 1:0-769") == "refused rejected"
  })
}

test "audio that couldn't be saved isn't erasable" {
  with_server((sender, producer) => {
    sender.record(1)
    set_disk_fault(each(:full, :error))
    sender.sing("lower", 1, [0])
    expect producer.ask("reject 1 0-1500") == "down"
    wait(2s)
    expect sender.ask("poll 0") == "ok"
    expect sender.ask("erasable 1 0") == "ok"

    set_disk_fault(:ok)
    wait(10s)
    sender.sing("lower", 1, [0])
    expect sender.ask("erasable 1 0") == "ok\n0-1\n"
  })
}

test "audio isn't erasable until the disk has synced it" {
  with_server((sender, _) => {
    sender.record(1)
    set_disk_fault(:slow(2s))
    sender.sing("lower", 1, [0])
    expect sender.ask("erasable 1 0") == "ok"
    wait(10s)
    expect sender.ask("erasable 1 0") == "ok\n0-1\n"
  })
}

test "whatever fails, audio that was called erasable or finished is on the disk" {
  with_server((sender, producer) => {
    sender.record(1)
    producer.expect_ok(["passage word 1 1:0-384"])
    (erasable, report) = simulate(() => {
      sender.sing("lower", 1, [0])
      (sender.ask("erasable 1 0"), producer.ask("report"))
    })

    power_loss()
    start([])
    if erasable.contains("0-1") or report.contains("finished") {
      expect producer.ask_for_bytes("listen 1 0") == exact_reply(1, 0)
    }
  })
}
