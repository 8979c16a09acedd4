// Why the bins add up: each stage takes exactly two parts out of the leftovers.
part of binning

proof fn each_stage_takes_two(design: Design, parts: [Part], stages: [Stage]) {
  require parts.all_distinct(part => part.number), can_build(design, parts, stages)
  claim parts.count(part => not is_staged(part.number, stages)) == parts.size - 2 * stages.size
  decreases stages.size

  last = stages.last() else return
  earlier = stages[..stages.size - 1]
  each_stage_takes_two(design, parts, earlier)

  // The last stage takes its C1, and then its C2.
  count_differs_at(
    parts,
    parts.find(last.c1) else 0,
    part => not is_staged(part.number, earlier),
    part => not is_staged(part.number, earlier) and part != last.c1,
  )
  count_differs_at(
    parts,
    parts.find(last.c2) else 0,
    part => not is_staged(part.number, earlier) and part != last.c1,
    part => not is_staged(part.number, stages),
  )
}
