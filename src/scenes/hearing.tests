// An audition plays the best that's stored, and hearing changes nothing.
import tasks
import server/scenarios { set_disk_fault, wait }
import ../clients { Client }
import ../singer { pcm_of_runs }
import ./helpers { first_voice, second_voice, with_patchy_verse }

with scenarios

fn expect_audition(edit producer: Client, from: Int, quality: Str, runs: [(Size, Int)]) {
  expect producer.ask_for_bytes("audition verse 1 {from}")
    == concat(["ok\n{quality}\n", pcm_of_runs(runs)])
}

test "an audition plays the best that's stored, and names the worst block that it used" {
  with_patchy_verse((_, producer) => {
    expect_audition(edit producer, 0, "exact", [(384, 0x123456)])
    expect_audition(edit producer, 384, "missing", [(382, 0x123000), (1, 0x0fea00), (1, 0x0b5e00)])
    expect_audition(edit producer, 768, "rough", [(1, 0x1ad200), (1, 0x1e4600), (382, 0x200000)])
    expect_audition(edit producer, 1, "rough", [(383, 0x123456), (1, 0x123000)])
    expect_audition(edit producer, 1151, "rough", [(1, 0x200000)])
  })
}

test "what an audition calls exact is what the master will have" {
  with_patchy_verse((sender, producer) => {
    sender.sing("lower", 1, [1], first_voice)
    sender.sing("upper", 2, [0, 1], second_voice)
    sender.sing("lower", 2, [0, 2], second_voice)
    fading = producer.ask_for_bytes("audition verse 1 384").strip_prefix("ok\nexact\n")
      else panic("both sides of the first half of the crossfade are exact")
    expect producer.ask("audition verse 1 768").starts_with("ok\nrough\n")
    expect_audition(edit producer, 770, "exact", [(382, 0x20ffff)])
    expect producer.ask("master verse 1 384") == "refused unfinished"

    sender.sing("lower", 1, [2], first_voice)
    expect producer.ask_for_bytes("master verse 1 384") == concat(["ok\n", fading])
    expect producer.ask_for_bytes("master verse 1 770")
      == concat(["ok\n", pcm_of_runs([(382, 0x20ffff)])])
  })
}

test "while the last pieces arrive and the cuts change, an audition is of one edit, and true" {
  with_patchy_verse((sender, _) => {
    delay = each(0ms, 40ms, 80ms)
    (_, _, heard) = simulate(
      only: [],
      () => tasks.all(
        () => {
          sender.sing("lower", 1, [1], first_voice)
          sender.sing("upper", 2, [1], second_voice)
        },
        () => {
          var editor = clients.producer("editor")
          wait(delay)
          editor.expect_ok(["passage verse 1 2:0-1152"])
        },
        () => {
          var listener = clients.producer("listener"), replies = List<List<u8>>()
          for _ in 0..4 {
            replies.push(listener.ask_for_bytes("audition verse 1 384"))
            wait(20ms)
          }

          replies
        },
      ),
    )

    // Take 1's block becomes exact first, and then the one that fades in.
    allowed = [
      concat(["ok\nmissing\n", pcm_of_runs([(382, 0x123000), (1, 0x0fea00), (1, 0x0b5e00)])]),
      concat(["ok\nmissing\n", pcm_of_runs([(382, 0x123456), (1, 0x0fedcb), (1, 0x0b60b6)])]),
      concat(["ok\nexact\n", pcm_of_runs([(382, 0x123456), (1, 0x140dcb), (1, 0x17c0b5)])]),
      copy "refused changed".bytes,
    ]
    stages = heard.map(reply => allowed.find(reply) else panic("no state gives that reply"))
    expect stages.is_sorted()
  })
}

test "hearing and asking write nothing, and leave the same pieces to be requested" {
  with_patchy_verse((sender, producer) => {
    expect sender.poll(1_000_000).is_empty()  // Nothing has been earned yet.
    wait(100ms)
    set_disk_fault(:full, optional: true)  // Any change would now be answered with `down`.
    for request in ["audition verse 1 384", "listen 2 0", "cuts verse", "left verse", "left"] {
      expect producer.ask(request).starts_with("ok\n")
    }

    expect sender.ask("poll 1000000")
      == "ok\nupper 2 1-2\nlower 1 1-3\nlower 2 2-3\nupper 2 0-1\nlower 2 0-1\n"
  })
}

test "an audition is refused as a master is" {
  with_patchy_verse((sender, producer) => {
    expect producer.ask("audition verse 1 1152") == "refused past_the_end"
    expect producer.ask("audition verse 2 0") == "refused changed"
    expect producer.ask("audition chorus 1 0") == "refused no_such_passage"
    expect sender.ask("audition verse 1 0") == "refused not_allowed"
  })
}
