// No request breaks this rule, so only a change that's made on purpose can show that it's checked.
fn is_allowed(change: fn(edit State)) -> Bool {
  var before = State {}
  before.blocks.put((1, 0), :exact(List.filled(1152, 0)))
  before.blocks.put((1, 1), rough_block())
  var after = copy before, tx = saved_state.fake_tx("", Moment.epoch())
  change(edit after)
  saved_state.run_rules(before, after, edit tx)
  tx.broken_rule is none
}

fn rough_block() -> Block {
  :partial(blocks.Half { layer: :upper, checksum: 0, packed: [] })
}

test "a change that alters or removes exact audio isn't saved" {
  other = Block.exact(List.filled(1152, 1))
  expect is_allowed(state => state.blocks.put((1, 1), other))
  expect not is_allowed(state => state.blocks.put((1, 0), other))
  expect not is_allowed(state => state.blocks.put((1, 0), rough_block()))
  expect not is_allowed(state => state.blocks.remove((1, 0)))
}
