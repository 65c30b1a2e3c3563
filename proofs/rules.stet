// Lemmas about where play can go.

part of rules

pub proof fn leads_to_itself<T: Outcome>(rule: Rule<T>, state: T) {
  claim rule.can_lead(state, state)

  prove rule.has_path(Path<T> { states: [state] }, state, state)
}

pub proof fn starts_are_reached<T: Outcome>(rule: Rule<T>, state: T) {
  claim if can_give(rule.start, state) { rule.can_reach(state) }

  leads_to_itself(rule, state)
}

pub proof fn steps_are_reached<T: Outcome>(rule: Rule<T>, from: T, to: T) {
  claim if rule.can_reach(from) and rule.can_step(from, to) { rule.can_reach(to) }

  prove every entry in rule.start.entries {
    every path: Path<T> {
      if rule.has_path(path, entry.outcome, from) and rule.can_step(from, to) {
        rule.can_lead(entry.outcome, to)
      }
    }
  } by {
    prove rule.has_path(Path<T> { states: path.states + [to] }, entry.outcome, to)
  }
}

pub spec fn Rule.never_leaves(self, region: [T]) -> Bool {
  every from in region {
    every to: T {
      if @can_step(from, to) { region.has(to) }
    }
  }
}

// Play never leaves some states if no one step does.
pub proof fn stays_within<T: Outcome>(rule: Rule<T>, region: [T]) {
  require rule.never_leaves(region)
  claim every from in region {
    every to: T {
      if rule.can_lead(from, to) { region.has(to) }
    }
  }

  prove every from in region {
    every to: T, path: Path<T> {
      if rule.has_path(path, from, to) { region.has(to) }
    }
  } by {
    path_stays_within(rule, region, path.states)
  }
}

proof fn path_stays_within<T: Outcome>(rule: Rule<T>, region: [T], path: [T]) {
  require rule.never_leaves(region), path.size > 0, region.has(path[0])
  require every at in 1..path.size { rule.can_step(path[at - 1], path[at]) }
  claim region.has(path[path.size - 1])

  if path.size > 1 { path_stays_within(rule, region, path[..path.size - 1]) }
}

// An endless state is unfinished, and only leads to others that are endless.
pub proof fn endless_states_stay_so<T: Outcome>(rule: Rule<T>, from: T, to: T) {
  require rule.is_endless(from)
  claim rule.is_unfinished(from)
  claim if rule.can_step(from, to) { rule.is_endless(to) }

  leads_to_itself(rule, from)
  prove every other: T, path: Path<T> {
    if rule.can_step(from, to) and rule.has_path(path, to, other) { rule.can_lead(from, other) }
  } by {
    prove rule.has_path(Path<T> { states: [from] + path.states }, from, other)
  }
}
