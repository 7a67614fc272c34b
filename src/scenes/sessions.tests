// Whole generated sessions, compared with the model.
import server/scenarios { power_loss, start, wait }
import ../clients { Client }
import ../main { with_server }
import ../model { Action, Model, Sent }

with scenarios

type Actions = List<Action> where it.size <= 24
type FewActions = List<Action> where it.size <= 4

fn ok_with(lines: [Text]) -> Text {
  if lines.is_empty() { "ok" } else { "ok\n{lines.join("\n")}\n" }
}

fn expect_agreement(edit sender: Client, edit producer: Client, model: Model) {
  expect producer.ask("report") == ok_with(model.report())
  expect producer.ask("takes") == ok_with(model.takes())
  for take_id in 1..=3 {
    expect sender.ask("erasable {take_id} 0")
      == (model.erasable(take_id).map(runs => ok_with(runs)) else "refused no_such_take")
    expect sender.ask("wanted {take_id}") == model.count_wanted(take_id)
  }

  expect sender.ask("left") == model.left_of_all()
  for name in 0..=1 { expect producer.ask("left {name}") == model.left_of(name) }
  for (request, reply) in model.auditions() { expect producer.ask_for_bytes(request) == reply }

  // The waits let capacity build up, and earlier requests expire.
  for _ in 0..2 {
    expect sender.ask("poll {model.reserve()}") == "ok"
    wait(500ms)
  }

  expect sender.poll(model.reserve() + 1_000_000) == model.wanted()
}

fn expect_same_as_model(actions: [Action]) {
  with_server((sender, producer) => {
    var model = Model()
    opening: List<Action> = [:begin(1, 0), :end(1), :begin(2, 0)]
    for action in opening + actions {
      expected = model.apply(action)
      match action {
        :begin(_, _) | :end(_) | :lost(_, _) | :found(_) =>
          expect sender.ask(action.to_request()) == expected
        :passage(_, _, _, _) | :drop(_) | :reject(_, _) | :trim(_) =>
          expect producer.ask(action.to_request()) == expected
        :sing(take_id, block, singing) => for layer in singing.layers() {
          sender.sing(layer, take_id, [block])
        }
        :send(take_id, block, sent) => sender.send(sent.to_piece(take_id, block))
        :restart => {
          power_loss()
          start([])
        }
      }

      expect_agreement(edit sender, edit producer, model)
      if action is :sing(take_id, block, _) | :send(take_id, block, _) and expected == "ok" {
        expect producer.ask_for_bytes("listen {take_id} {block}") == model.listen(take_id, block)
      }
    }
  })
}

test "after any series of actions, every reply agrees with a plain model" (actions: Actions) {
  expect_same_as_model(actions)
}

// Few series of actions list a passage and then trim its take, so these all do.
test "after a trim, every reply agrees with the model" (
  kept: model.Stretch,
  before: FewActions,
  after: FewActions,
) {
  expect_same_as_model([Action.passage(0, 0, 1, kept)] + before + [Action.trim(1)] + after)
}

// Each is a piece, or else `found`.
type Arrivals = List<Sent?> where it.size <= 8

test "whatever pieces come for a block, the first stands" (arrivals: Arrivals, is_live: Bool) {
  take_id: model.SmallTake = if is_live { 2 } else { 1 }
  actions = arrivals.map(arrival => {
    if arrival is some(sent) { Action.send(take_id, 0, sent) } else { Action.found(take_id) }
  })

  expect_same_as_model(actions + [Action.end(take_id)])
}
