// Tells an exercise's warmups from its working sets.
import ./sets { LoggedSet, Role }

const heavy_percent = 90

// This many sets at one weight are work even before a heavier single, unless they're very light.
const straight_sets = 3
const straight_sets_percent = 60

// Returns a role for each set. Once the work has begun, lighter sets are work too.
pub fn roles_of(sets: [LoggedSet]) -> List<Role> {
  claim result.size == sets.size
  claim every at, set in sets {
    if set.written_role is some(role) { result[at] == role }
  }

  start = work_start(sets)
  List.filled_by(sets.size, at => {
    sets[at].written_role else if at < start { Role.warmup } else { Role.working }
  })
}

// Slingshot sets that he adds never turn the work before them into warmups, which are no records.
pub proof fn slingshot_keeps_work(sets: [LoggedSet], added_from: Size) {
  require added_from <= sets.size
  require every at in added_from..sets.size { sets[at].details.has(:slingshot) }
  claim every at in 0..added_from {
    if roles_of(sets[..added_from])[at] is :working { roles_of(sets)[at] is :working }
  }
}

fn work_start(sets: [LoggedSet]) -> Size {
  top = sets.filter(set => may_set_top_weight(set)).map(set => set.weight.mass()).max()

  for at, set in sets {
    if set.written_role == :warmup { continue }
    if set.written_role == :working or set.outcome is not :completed { return at }

    percent = if begins_straight_sets(sets[at..]) { straight_sets_percent } else { heavy_percent }
    if top is some(mass) and set.weight.mass() * 100 >= mass * percent { return at }
  }

  sets.size
}

// A weight that he didn't lift by himself even once doesn't turn the sets before it into warmups.
fn may_set_top_weight(set: LoggedSet) -> Bool {
  is_assisted_single = set.outcome is :assisted and set.reps == 1
  is_overloaded = is_assisted_single or set.details.any(detail => detail.assists())
  set.reps > 0 and set.written_role != :warmup and not is_overloaded
}

fn begins_straight_sets(sets: [LoggedSet]) -> Bool {
  sets.size >= straight_sets and sets[..straight_sets].all(set => set.weight == sets[0].weight)
}
