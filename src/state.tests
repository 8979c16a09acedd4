// These tests break each rule in `State.rules` on purpose. The routes never do, so nothing else
// would notice if a rule were weakened or removed.

// Returns whether the rules let `user_id` make this edit, starting from a State in which Ann has
// one batch.
fn is_allowed(user_id: Str, make_edit: fn(edit State)) -> Bool {
  var before = State {}
  add_batch(edit before, "ann", 0)
  var after = copy before, tx = saved_state.fake_tx(user_id, Moment.epoch())
  make_edit(edit after)
  saved_state.run_rules(before, after, edit tx)
  tx.broken_rule is none
}

fn batch_of(owner: Str, name: BatchName) -> Private<Batch> {
  design = Design { c1_nominal: 100, c2_nominal: 100, tolerance: 5, ratio_min: 1, ratio_max: 1 }
  upload = Upload { name, target_q: none, design, readings: [] }
  Private(owner, Batch(upload, binning.sort_into_bins(design, []), Moment.epoch()))
}

fn add_batch(edit state: State, owner: Str, number: Int) {
  state.batches.put((owner, "{number}"), batch_of(owner, "filter"))
}

test "a builder can add and remove only their own batches" {
  expect is_allowed("ann", state => state.batches.remove(("ann", "0")))
  expect not is_allowed("bo", state => state.batches.remove(("ann", "0")))
  expect not is_allowed("bo", state => state.batches.insert(("ann", "1"), batch_of("bo", "x")))
}

test "a batch belongs to the builder who uploaded it" {
  expect not is_allowed("bo", state => state.batches.insert(("bo", "1"), batch_of("ann", "x")))
}

test "a saved batch never changes" {
  expect not is_allowed("ann", state => state.batches.put(("ann", "0"), batch_of("ann", "other")))
}

test "a builder has at most 500 batches" {
  expect is_allowed("ann", state => for i in 1..500 { add_batch(edit state, "ann", i) })
  expect not is_allowed("ann", state => for i in 1..501 { add_batch(edit state, "ann", i) })
}

test "a removed member's batches are deleted, and nobody else's are" {
  var state = State {}, tx = saved_state.fake_tx("ann", Moment.epoch())
  for owner in ["ann", "bo"] { add_batch(edit state, owner, 0) }
  state.remove_member(edit tx, "ann")
  expect state.batches.size() == 1 and state.batches.has(("bo", "0"))
}
