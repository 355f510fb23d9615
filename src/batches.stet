// Several edits that are previewed or saved as one.
import error
import ./contents { Contents }
import ./edits { Created, Edit }

const max_steps = 100

pub type Steps = List<Edit> where 1 <= it.size <= max_steps
pub data Batch { edits: Steps }

// True if these steps lead from `before` to `after` one at a time, each by the rules for a single
// edit, and `made` says what each of them created.
pub spec fn lead(steps: [Edit], made: [Created], before: Contents, after: Contents) -> Bool {
  decreases steps.size

  if made.size != steps.size { return false }
  if steps.is_empty() { return identical(after, before) }
  last = steps.size - 1
  any earlier: Contents {
    lead(steps[..last], made[..last], before, earlier)
      and after.is_edit_of(earlier, steps[last], made[last])
  }
}

// Returns what the last step leaves, and what each step created.
pub fn Batch.run(self, before: Contents) -> (Contents, List<Created>) {
  claim if succeeds { lead(@edits, result.1, before, result.0) }

  var contents = copy before, made = List<Created>()
  for at, step in @edits {
    invariant lead(@edits[..at], made, before, contents)

    (after, created) = contents.edited(step) catch refusal { fail blame(at, refusal) }
    contents = after
    made.push(created)
  }

  (contents, made)
}

fn blame(at: Int, take refusal: error.Error) -> error.Error {
  error.with_field(refusal, "edits[{at}]")
}
