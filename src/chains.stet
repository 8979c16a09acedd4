// Batches that draw on each other form a chain. It can't branch, and it only loses its last batch.
import error
import ./access { Viewer }
import ./carrying { Stock }
import ./measurements { PartNumber }
import ./screening { Used }
import ./state { Batch, State }
import ./upload { Upload }

// What this upload takes from the batch that it draws on. It stays true while that batch exists.
pub fn stock_for(state: State, viewer: Viewer, sent: Upload) -> Stock {
  id = sent.from_batch else return Stock {}
  carried = carrying.carried_from(access.batch(state, viewer, id).bins)
  numbers = (carried + sent.readings).filter_map(reading => reading.number)
  Stock { carried, used: used_among(state, viewer, id, Set.of(numbers)) }
}

// Those of `numbers` that are in a stage of the batch `id`, or of an earlier one in its chain. A
// chain may have used millions, so the others aren't collected.
fn used_among(state: State, viewer: Viewer, id: Str, numbers: Set<PartNumber>) -> Used {
  var used = Used(), next: Text? = Text(id)
  while next is some(at) {
    next = state.batches.read(viewer.key(at), stored => {
      batch = access.read_batch(viewer, stored) else panic("a chain has one owner")
      for stage in batch.bins.stages {
        if numbers.has(stage.c1.number) { used.add(stage.c1.number) }
        if numbers.has(stage.c2.number) { used.add(stage.c2.number) }
      }

      batch.from_batch
    }) else panic("a batch that's drawn on is kept")
  }

  used
}

// Whether a new batch's source, if any, was saved before this change, and its chain has used none
// of the parts in the new stages.
pub fn can_follow(before: State, writer: Viewer, batch: Batch) -> Bool {
  source = batch.from_batch else return true
  stages = batch.bins.stages
  numbers = Set.of(stages.map(stage => stage.c1.number) + stages.map(stage => stage.c2.number))
  before.batches.has(writer.key(source)) and used_among(before, writer, source, numbers).is_empty()
}

// Fails with 404 unless the viewer has this batch, and with 409 if another draws on it.
pub fn check_is_last(state: State, viewer: Viewer, id: Str) {
  key = viewer.key(id)
  if not state.batches.has(key) { fail error.not_found() }
  if state.batches.find(it => it.source, key) is some(((_, later_id), _)) {
    fail error.conflict(error.any_text("Batch {later_id} draws on this batch."), code: "drawn_on")
  }
}
