// Batches that draw on each other form a chain. It can't branch, and it only loses its last batch.
part proofs/chains

import error
import ./access { Viewer }
import ./binning { is_staged }
import ./carrying { Stock, are_carried_from }
import ./measurements { PartNumber }
import ./screening { Used }
import ./stage { Stage, holds_number }
import ./state { Batch, State }
import ./upload { Upload }

// The batch that's this many steps before the viewer's batch `id` in its chain.
spec fn back_from(state: State, viewer: Viewer, id: Str, steps: Int) -> Batch? {
  if steps <= 0 {
    return try access.read_batch(viewer, try state.batches.row(viewer.key(id)))
  }

  later = try back_from(state, viewer, id, steps - 1)
  try access.read_batch(viewer, try state.batches.row(viewer.key(try later.from_batch)))
}

spec fn is_staged_back(state: State, viewer: Viewer, id: Str, steps: Int, number: Int) -> Bool {
  back_from(state, viewer, id, steps) is some(batch) and is_staged(number, batch.bins.stages)
}

spec data Steps { count: Int }

// Whether the number is in a stage of the batch `id`, or of an earlier one in its chain.
spec fn is_used_in_chain(state: State, viewer: Viewer, id: Str, number: Int) -> Bool {
  any steps: Steps {
    steps.count >= 0 and is_staged_back(state, viewer, id, steps.count, number)
  }
}

// What this upload takes from the batch that it draws on. It stays true while that batch exists.
pub fn stock_for(state: State, viewer: Viewer, upload: Upload) -> Stock {
  claim if succeeds and upload.from_batch is some(source) {
    back_from(state, viewer, source, 0) is some(batch)
      and are_carried_from(result.carried, batch.bins)
      and every reading in result.carried + upload.readings {
        if reading.number is some(number) {
          result.used.has(number) == is_used_in_chain(state, viewer, source, number)
        }
      }
  }

  claim if upload.from_batch is none {
    succeeds and result.carried.is_empty() and result.used.is_empty()
  }

  id = upload.from_batch else return Stock {}
  carried = carrying.carried_from(access.batch(state, viewer, id).bins)
  numbers = (carried + upload.readings).filter_map(reading => reading.number)
  Stock { carried, used: used_among(state, viewer, id, Set.of(numbers)) }
}

// A chain may have used millions of numbers, so this only collects those that are asked about.
fn used_among(state: State, viewer: Viewer, id: Str, numbers: Set<PartNumber>) -> Used {
  claim every number: PartNumber {
    result.has(number) == (numbers.has(number) and is_used_in_chain(state, viewer, id, number))
  }

  var used = Used(), next: Text? = Text(id)
  spec var walked = 0
  while next is some(at) {
    invariant walked >= 0
      and if walked == 0 {
        next == id
      } else {
        back_from(state, viewer, id, walked - 1) is some(later) and next == later.from_batch
      }

    invariant every number: PartNumber {
      used.has(number)
        == (numbers.has(number)
          and any steps in 0..walked { is_staged_back(state, viewer, id, steps, number) })
    }

    next = state.batches.read(viewer.key(at), stored => {
      batch = access.read_batch(viewer, stored) else panic("a chain has one owner")
      prove back_from(state, viewer, id, walked) == batch
      add_staged(edit used, batch.bins.stages, numbers)
      batch.from_batch
    }) else panic("a batch that's drawn on is kept")

    spec walked += 1
  }

  prove every number: PartNumber {
    is_used_in_chain(state, viewer, id, number)
      == any steps in 0..walked { is_staged_back(state, viewer, id, steps, number) }
  } by {
    the_walk_is_whole(state, viewer, id, walked, number)
  }

  used
}

fn add_staged(edit used: Used, stages: [Stage], numbers: Set<PartNumber>) {
  claim every number: PartNumber {
    used.has(number)
      == ((old used).has(number) or (numbers.has(number) and is_staged(number, stages)))
  }

  for at, stage in stages {
    invariant every number: PartNumber {
      used.has(number)
        == ((old used).has(number)
          or (numbers.has(number) and any i in 0..at { holds_number(stages[i], number) }))
    }

    if numbers.has(stage.c1.number) { used.add(stage.c1.number) }
    if numbers.has(stage.c2.number) { used.add(stage.c2.number) }
  }
}

// Whether a new batch's source, if any, was saved before this change, and its chain has used none
// of the parts in the new stages.
pub fn can_follow(before: State, writer: Viewer, batch: Batch) -> Bool {
  claim if result and batch.from_batch is some(id) {
    every stage in batch.bins.stages {
      not is_used_in_chain(before, writer, id, stage.c1.number)
        and not is_used_in_chain(before, writer, id, stage.c2.number)
    }
  }

  source = batch.from_batch else return true
  stages = batch.bins.stages
  numbers = Set.of(stages.map(stage => stage.c1.number) + stages.map(stage => stage.c2.number))
  before.batches.has(writer.key(source)) and used_among(before, writer, source, numbers).is_empty()
}

// Fails with 404 unless the viewer has this batch, and with 409 if another draws on it.
pub fn check_is_last(state: State, viewer: Viewer, id: Str) {
  key = viewer.key(id)
  if not state.batches.has(key) { fail error.not_found() }
  if state.batches.find(it => it.source, key) is some(((_, later_id), _)) {
    // The server made this id, so it's safe in a reply and in the log.
    fail error.conflict(error.any_text("Batch {later_id} draws on this batch."), code: "drawn_on")
  }
}
