// What a batch does, in terms of single edits. `run` is proved to do just this.
part of batches

// One step as it was taken.
spec type Turn {
  step: Step,
  before: Contents,
  labels: Labels,
  change: Edit,
  created: Created,
  edited: Contents,
  after: Contents,  // the same as `edited`, but for its ranks
}
  // It did what it would as a single edit, with ids in place of its labels.
  claim @step.means(@change, @labels) and @edited.is_edit_of(@before, @change, @created)
  claim is_reranked(@after, @edited)

spec data Turns { all: List<Turn> }

// True if this batch's steps lead from `before` to `after` one at a time, and `made` has what each
// of them created.
pub spec fn Batch.leads(self, before: Contents, after: Contents, made: [Made]) -> Bool {
  opaque

  any turns: Turns {
    turns.all.size == @edits.size
      and made.size == @edits.size
      and are_joined(turns.all, before, after)
      and (every at, turn in turns.all {
        identical(turn.step, @edits[at]) and made[at].created == turn.created.id
      })
      and every at, turn in turns.all { are_labels_after(turn.labels, at, @edits, turns.all) }
  }
}

// True if each turn begins with what the last one left.
spec fn are_joined(turns: [Turn], before: Contents, after: Contents) -> Bool {
  identical(after, if turns.is_empty() { before } else { turns[turns.size - 1].after })
    and every at, turn in turns {
      identical(turn.before, if at == 0 { before } else { turns[at - 1].after })
    }
}

// True if each label stands for what one of the first `count` steps created, which has that label.
spec fn are_labels_after(labels: Labels, count: Int, steps: [Step], turns: [Turn]) -> Bool {
  count <= steps.size and count <= turns.size and every label, created in labels {
    any at in 0..count {
      steps[at].label() == label and identical(turns[at].created, created)
    }
  }
}

spec fn is_reranked(now: Contents, was: Contents) -> Bool {
  opaque

  now.scene.is_reranking_of(was.scene)
    and identical(now.shots, was.shots)
    and now.next_shot_id == was.next_shot_id
}
