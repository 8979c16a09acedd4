// Why the roles limit the number of stages. Each stage uses up a hub, or two members of one group.
part of pairing

spec fn beats_any_rival(design: Design, stage: Stage, rival: Stage?) -> Bool {
  if rival is some(to_beat) { has_less_error(design, stage, to_beat) }
}

spec fn competes(design: Design, parts: [Part], stages: [Stage], rival: Stage?) -> Bool {
  can_build(design, parts, stages)
    and every stage in stages { beats_any_rival(design, stage, rival) }
}

// Whether every possible stage that beats the rival has a hub or stays inside one group.
spec fn is_evidence(design: Design, parts: [Part], roles: [Role], rival: Stage?) -> Bool {
  roles.size == parts.size and every i in 0..roles.size {
    (if roles[i] is :in_group(group) { group < roles.size }) and every j in 0..roles.size {
      if is_good_stage(design, parts[i].value, parts[j].value)
          and beats_any_rival(design, Stage { c1: parts[i], c2: parts[j] }, rival) {
        roles[i] is :hub or roles[j] is :hub or roles[i] == roles[j]
      }
    }
  }
}

// The hubs, and half of each group whose name is below `end`.
spec fn limit_below(roles: [Role], end: Int) -> Int {
  if end <= 0 { return roles.count(role => role is :hub) }
  limit_below(roles, end - 1) + roles.count(role => is_in(role, end - 1)) / 2
}

spec fn is_in(role: Role, group: Int) -> Bool { role is :in_group(name) and name == group }

spec fn role_of(parts: [Part], roles: [Role], part: Part) -> Role {
  roles.get(parts.find(part) else 0) else :hub
}

// No part is used twice, so the stages can't have more parts in some role than there are.
proof fn stages_use_up_roles(
  design: Design,
  parts: [Part],
  roles: [Role],
  stages: [Stage],
  counted: Role,
) {
  require roles.size == parts.size, can_build(design, parts, stages)
  claim stages.count(stage => role_of(parts, roles, stage.c1) == counted)
      + stages.count(stage => role_of(parts, roles, stage.c2) == counted)
    <= roles.count(role => role == counted)
  decreases stages.size

  last = stages.last() else return
  earlier = stages[..stages.size - 1]
  uncounted: Role = if counted is :hub { :in_group(0) } else { :hub }
  remaining = roles
    .with_item_at(parts.find(last.c1) else 0, uncounted)
    .with_item_at(parts.find(last.c2) else 0, uncounted)
  stages_use_up_roles(design, parts, remaining, earlier, counted)
  count_same(
    earlier,
    stage => role_of(parts, roles, stage.c1) == counted,
    stage => role_of(parts, remaining, stage.c1) == counted,
  )
  count_same(
    earlier,
    stage => role_of(parts, roles, stage.c2) == counted,
    stage => role_of(parts, remaining, stage.c2) == counted,
  )
}

// Whether a stage has a hub, or is inside a group whose name is below `end`.
spec fn is_counted_below(parts: [Part], roles: [Role], stage: Stage, end: Int) -> Bool {
  match (role_of(parts, roles, stage.c1), role_of(parts, roles, stage.c2)) {
    (:in_group(a), :in_group(b)) => a == b and a < end
    else => true
  }
}

proof fn limit_holds_below(
  design: Design,
  parts: [Part],
  roles: [Role],
  stages: [Stage],
  end: Size,
) {
  require roles.size == parts.size, can_build(design, parts, stages)
  claim stages.count(stage => is_counted_below(parts, roles, stage, end)) <= limit_below(roles, end)
  decreases end

  if end == 0 {
    stages_use_up_roles(design, parts, roles, stages, :hub)
  } else {
    limit_holds_below(design, parts, roles, stages, end - 1)
    stages_use_up_roles(design, parts, roles, stages, :in_group(end - 1))
  }
}

proof fn no_assignment_exceeds_the_limit(
  design: Design,
  parts: [Part],
  roles: [Role],
  stages: [Stage],
  rival: Stage?,
) {
  require is_evidence(design, parts, roles, rival), competes(design, parts, stages, rival)
  require roles.size <= 1 << 56
  claim stages.size <= limit_below(roles, roles.size)

  limit_holds_below(design, parts, roles, stages, roles.size)
  prove every stage in stages { is_counted_below(parts, roles, stage, roles.size) }
}
