// What a batch does, in terms of single edits. `run` is proved to do just this.
part of batches

// One step as it was taken.
spec type TakenStep {
  step: Step,
  before: Contents,
  labels: Labels,
  change: Edit,
  created: NewIds,
  edited: Contents,
  after: Contents,  // the same as `edited`, but for its ranks
}
  // It did what it would as a single edit, with ids in place of its labels.
  claim @step.means(@change, @labels) and @edited.is_edit_of(@before, @change, @created)
  claim is_reranked(@after, @edited)

// The steps of one batch, in the order that they were taken.
spec data Trail { steps: List<TakenStep> }

// True if this batch's steps lead from `before` to `after` one at a time, and `reported` has what
// each of them created.
pub spec fn Batch.leads(self, before: Contents, after: Contents, reported: [NewIdsView]) -> Bool {
  opaque

  any trail: Trail {
    trail.steps.size == @edits.size
      and reported.size == @edits.size
      and are_joined(trail.steps, before, after)
      and (every at, taken in trail.steps {
        identical(taken.step, @edits[at]) and reported[at].created == taken.created.id
      })
      and every at, taken in trail.steps { are_labels_after(taken.labels, at, @edits, trail.steps) }
  }
}

// True if each step begins with what the last one left.
spec fn are_joined(trail: [TakenStep], before: Contents, after: Contents) -> Bool {
  identical(after, if trail.is_empty() { before } else { trail[trail.size - 1].after })
    and every at, taken in trail {
      identical(taken.before, if at == 0 { before } else { trail[at - 1].after })
    }
}

// True if each label stands for what one of the first `count` steps created, which has that label.
spec fn are_labels_after(labels: Labels, count: Int, steps: [Step], trail: [TakenStep]) -> Bool {
  count <= steps.size and count <= trail.size and every label, created in labels {
    any at in 0..count {
      steps[at].label() == label and identical(trail[at].created, created)
    }
  }
}

spec fn is_reranked(now: Contents, was: Contents) -> Bool {
  opaque

  now.scene.is_reranking_of(was.scene)
    and identical(now.shots, was.shots)
    and now.next_shot_id == was.next_shot_id
}
