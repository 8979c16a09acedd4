// A batch as JSON. These have their own types, so that a field added to a stored row isn't sent to
// clients by accident.
import json { Json }
import ./design { Band }
import ./screening { Part, Reason, SetAside }
import ./stage { is_ratio_of }
import ./state { Batch }
import ./units { Capacitance, Millionths, Percent, Ratio }

pub data BatchView {
  id: Text,
  name: Text,
  created_at: Moment,
  design: DesignView,
  stages_wanted: Int?,
  from_batch: Text?,
  stages: List<StageView>,
  leftovers: List<PartView>,
  set_aside: List<SetAsideView>,
}

pub BatchView is Json

// It has both ends of the band, or else the percentage.
pub data DesignView {
  target_q: Ratio?,
  c1_nominal_pf: Capacitance,
  c2_nominal_pf: Capacitance,
  tolerance_percent: Percent,
  ratio_min: Ratio?,
  ratio_max: Ratio?,
  ratio_tolerance_percent: Percent?,
}

pub data StageView { stage: Int, c1: PartView, c2: PartView, ratio: Millionths }

// `carried` is true or left out, and never false.
pub data PartView { part: Int, value_pf: Capacitance, line: Int, carried: Bool? }

pub data SetAsideView {
  part: Int?,
  value_pf: Capacitance?,
  line: Int,
  text: Text,
  reason: Reason,
  explanation: Text,
  carried: Bool?,
}

pub data Summary {
  id: Text,
  name: Text,
  created_at: Moment,
  stages_wanted: Int?,
  from_batch: Text?,
  stage_count: Int,
  leftover_count: Int,
  set_aside_count: Int,
}

// `next` is the cursor of the following page, or null on the last one.
pub data BatchList { batches: List<Summary>, next: Text? }
pub BatchList is Json { writes_null = true }

pub fn summary(id: Str, batch: Batch) -> Summary {
  Summary {
    id,
    name: batch.name,
    created_at: batch.created_at,
    stages_wanted: batch.stages_wanted,
    from_batch: batch.from_batch,
    stage_count: batch.bins.stages.size,
    leftover_count: batch.bins.leftovers.size,
    set_aside_count: batch.bins.set_aside.size,
  }
}

spec fn shows_carried(mark: Bool?, carried: Bool) -> Bool {
  if carried { mark == true } else { mark is none }
}

spec fn shows_part(view: PartView, part: Part) -> Bool {
  view.part == part.number
    and view.value_pf == part.value
    and view.line == part.line
    and shows_carried(view.carried, part.carried)
}

spec fn shows_aside(view: SetAsideView, aside: SetAside) -> Bool {
  view.part == aside.reading.number
    and view.value_pf == aside.reading.value
    and view.line == aside.reading.line
    and view.text == aside.reading.text
    and view.reason == aside.reason
    and view.explanation == aside.explanation()
    and shows_carried(view.carried, aside.reading.carried)
}

spec fn shows_band(view: DesignView, band: Band) -> Bool {
  match band {
    :between(low, high) => {
      view.ratio_min == low and view.ratio_max == high and view.ratio_tolerance_percent is none
    }
    :within(percent) => {
      view.ratio_tolerance_percent == percent and view.ratio_min is none and view.ratio_max is none
    }
  }
}

pub fn whole(id: Str, batch: Batch) -> BatchView {
  claim result.stages.size == batch.bins.stages.size and every at, stage in batch.bins.stages {
    result.stages[at].stage == at + 1
      and shows_part(result.stages[at].c1, stage.c1)
      and shows_part(result.stages[at].c2, stage.c2)
      and is_ratio_of(result.stages[at].ratio, stage)
  }

  claim result.leftovers.size == batch.bins.leftovers.size
    and every at, part in batch.bins.leftovers { shows_part(result.leftovers[at], part) }
  claim result.set_aside.size == batch.bins.set_aside.size
    and every at, aside in batch.bins.set_aside { shows_aside(result.set_aside[at], aside) }
  claim result.design.c1_nominal_pf == batch.design.c1_nominal
    and result.design.c2_nominal_pf == batch.design.c2_nominal
    and result.design.tolerance_percent == batch.design.tolerance
    and shows_band(result.design, batch.design.band)
  claim result.stages_wanted == batch.stages_wanted and result.from_batch == batch.from_batch

  (design, bins) = (batch.design, batch.bins)
  BatchView {
    id,
    name: batch.name,
    created_at: batch.created_at,
    design: DesignView {
      target_q: batch.target_q,
      c1_nominal_pf: design.c1_nominal,
      c2_nominal_pf: design.c2_nominal,
      tolerance_percent: design.tolerance,
      ratio_min: if design.band is :between(low, _) { low } else { none },
      ratio_max: if design.band is :between(_, high) { high } else { none },
      ratio_tolerance_percent: if design.band is :within(percent) { percent } else { none },
    },
    stages_wanted: batch.stages_wanted,
    from_batch: batch.from_batch,
    stages: List.filled_by(bins.stages.size, at => {
      StageView {
        stage: at + 1,
        c1: part_view(bins.stages[at].c1),
        c2: part_view(bins.stages[at].c2),
        ratio: bins.stages[at].ratio(),
      }
    }),
    leftovers: bins.leftovers.map(part_view),
    set_aside: bins.set_aside.map(aside => SetAsideView {
      part: aside.reading.number,
      value_pf: aside.reading.value,
      line: aside.reading.line,
      text: aside.reading.text,
      reason: aside.reason,
      explanation: aside.explanation(),
      carried: true_or_none(aside.reading.carried),
    }),
  }
}

fn part_view(part: Part) -> PartView {
  PartView {
    part: part.number,
    value_pf: part.value,
    line: part.line,
    carried: true_or_none(part.carried),
  }
}

fn true_or_none(flag: Bool) -> Bool? {
  if flag { true } else { none }
}
