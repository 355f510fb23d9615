// Several edits that are previewed or saved as one.
import error
import ./contents { Contents }
import ./edits { Created, Edit }
import ./labels { Definer, Labels }
import ./quotas
import ./steps { Step }

const max_steps = 100

pub type Steps = List<Step> where 1 <= it.size <= max_steps
pub data Batch { edits: Steps }

// Refuses a batch that misuses a label. That's a fault in its form, so it doesn't depend on a set.
pub fn Batch.check_labels(self) {
  var definers = Map<Text, Definer>()
  for at, step in @edits {
    for ref in step.refs() {
      ref.check(definers) catch fault { fail blame(at, fault) }
    }

    if step.label() is some(label) {
      if definers.has(label) {
        fail blame(at, error.bad_request("defines a label a second time"))
      }

      definers[label] = if step is :duplicate(_) { :duplicate } else { :add }
    }
  }
}

// True if these steps lead from `before` to `after` one at a time, each by the rules for a single
// edit, and `made` says what each of them created.
pub spec fn lead(steps: [Step], made: [Created], before: Contents, after: Contents) -> Bool {
  decreases steps.size

  if made.size != steps.size { return false }
  if steps.is_empty() { return identical(after, before) }
  last = steps.size - 1
  any earlier: Contents, edited: Contents, change: Edit, labels: Labels {
    lead(steps[..last], made[..last], before, earlier)
      and are_labels_of(labels, steps[..last], made[..last])
      and steps[last].means(change, labels)
      and edited.is_edit_of(earlier, change, made[last])
      and after.scene.is_reranking_of(edited.scene)
      and identical(after, Contents { ..edited, scene: after.scene })
  }
}

// True if each label stands for what a step with that label created.
spec fn are_labels_of(labels: Labels, steps: [Step], made: [Created]) -> Bool {
  every label, created in labels {
    any at, step in steps { step.label() == label and made.get(at) == created }
  }
}

// Returns what the last step leaves, and what each step created. Call `check_labels` first.
pub fn Batch.run(
  self,
  before: Contents,
  after_step: fn() fails error.Error,
) -> (Contents, List<Created>) {
  claim if succeeds { lead(@edits, result.1, before, result.0) }

  var contents = copy before, made = List<Created>(), labels = Map<Text, Created>()
  for at, step in @edits {
    invariant lead(@edits[..at], made, before, contents)

    (after, created) = {
      edited = contents.edited(step.resolved(labels))
      quotas.check_created(edited.0.scene.next_id - before.scene.next_id)
      edited
    } catch refusal {
      fail blame(at, refusal)
    }

    contents = after
    contents.scene.lower_ranks()
    if step.label() is some(label) { labels[label] = created }
    made.push(created)
    after_step()
  }

  (contents, made)
}

fn blame(at: Int, take refusal: error.Error) -> error.Error {
  error.with_field(refusal, "edits[{at}]")
}
