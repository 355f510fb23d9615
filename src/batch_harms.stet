// What no batch may do from start to end. `run` is proved to keep these, and so is whatever is
// saved.
part of batches

pub spec fn Batch.is_harmless(self, before: Scene, after: Scene) -> Bool {
  unreleased_locks_hold(@edits, before, after) and poses_hold_without_a_move(@edits, before, after)
}

// An object that was locked keeps its prop, its place and the spot that it aims at, unless a step
// gives its very id and is of a kind that may change those. So no label can get round a lock.
spec fn unreleased_locks_hold(steps: [Step], before: Scene, after: Scene) -> Bool {
  opaque

  every id, was in before.objects {
    if was.prop is not none and not any step in steps { releases(step, id) } {
      after.objects.get(id) is some(now)
        and now.prop == was.prop
        and now.pose == was.pose
        and if was.aim is some(aimed) and not any step in steps { sets_aim_of(step, id) } {
          now.aim is some(aim) and after.is_same_spot(aim, before, aimed)
        } else {
          true
        }
    }
  }
}

spec fn releases(step: Step, id: Int) -> Bool {
  (step is :unlock(unlock) and unlock.object == :id(id))
    or (step is :move(move) and move.object == :id(id) and move.prop_moved)
}

spec fn sets_aim_of(step: Step, id: Int) -> Bool {
  (step is :aim(aim) and aim.object == :id(id))
    or (step is :clear_aim(clear) and clear.object == :id(id))
}

// However a batch regroups things, none of them stands or faces differently unless it has a move.
spec fn poses_hold_without_a_move(steps: [Step], before: Scene, after: Scene) -> Bool {
  opaque

  (any step in steps { step is :move(_) }) or every id, was in before.objects {
    if after.objects.get(id) is some(now) { now.pose == was.pose }
  }
}

// True if every label stands for objects whose ids are `first` or above.
spec fn are_new(labels: Labels, first: Int) -> Bool {
  every _, created in labels { created.is_from(first) }
}

proof fn locks_hold_after_step(taken: TakenStep, steps: [Step], at: Int, before: Scene) {
  require 0 <= at < steps.size and identical(taken.step, steps[at])
  require unreleased_locks_hold(steps[..at], before, taken.before.scene)
    and are_new(taken.labels, before.next_id)
  claim unreleased_locks_hold(steps[..at + 1], before, taken.after.scene)
}

proof fn poses_hold_after_step(taken: TakenStep, steps: [Step], at: Int, before: Scene) {
  require 0 <= at < steps.size and identical(taken.step, steps[at])
  require poses_hold_without_a_move(steps[..at], before, taken.before.scene)
  require every id, _ in taken.edited.scene.objects {
    taken.before.scene.objects.has(id) or id >= before.next_id
  }

  claim poses_hold_without_a_move(steps[..at + 1], before, taken.after.scene)
}
