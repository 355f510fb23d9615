// Several edits that are previewed or saved as one.
import error
import ./contents { Contents, NewIdsView }
import ./edits { Edit, NewIds }
import ./labels { Definer, Labels }
import ./quotas
import ./scene { Scene }
import ./steps { Step }

part batch_harms, sequence

const max_steps = 100

pub type Steps = List<Step> where 1 <= it.size <= max_steps
pub data Batch { edits: Steps }

// Refuses a batch that misuses a label. That's a fault in its form, so it doesn't depend on a set.
pub fn Batch.check_labels(self) {
  var definers = Map<Text, Definer>()
  for at, step in @edits {
    for ref in step.refs() {
      ref.check(definers) catch fault { fail blame(at, fault) }
    }

    if step.label() is some(label) {
      if definers.has(label) {
        fail blame(at, error.bad_request("defines a label a second time"))
      }

      definers[label] = if step is :duplicate(_) { :duplicate } else { :add }
    }
  }
}

// Returns what the last step leaves, and what each step created. Call `check_labels` first.
pub fn Batch.run(
  self,
  before: Contents,
  after_step: fn() fails error.Error,
) -> (Contents, List<NewIdsView>) {
  claim if succeeds { @leads(before, result.0, result.1) }
  claim if succeeds { @is_harmless(before.scene, result.0.scene) }

  var contents = copy before, reported = List<NewIdsView>(), labels = Map<Text, NewIds>()
  spec var trail = Trail { steps: [] }
  for at, step in @edits {
    // The steps so far were taken in order, each with the labels of those before it.
    invariant reported.size == at
      and trail.steps.size == at
      and are_joined(trail.steps, before, contents)
    invariant every done, taken in trail.steps { identical(taken.step, @edits[done]) }
    invariant every done, taken in trail.steps { reported[done].created == taken.created.id }
    invariant every done, taken in trail.steps {
      are_labels_after(taken.labels, done, @edits, trail.steps)
    }

    invariant are_labels_after(labels, at, @edits, trail.steps)

    // A label never stands for an object that was there before the batch.
    invariant contents.scene.next_id >= before.scene.next_id
      and are_new(labels, before.scene.next_id)

    // The steps so far have done no harm.
    invariant unreleased_locks_hold(@edits[..at], before.scene, contents.scene)
      and poses_hold_without_a_move(@edits[..at], before.scene, contents.scene)

    change = step.resolved(labels) catch refusal { fail blame(at, refusal) }
    (after, created) = contents.edited(change) catch refusal { fail blame(at, refusal) }
    quotas.check_created(after.scene.next_id - before.scene.next_id) catch refusal {
      fail blame(at, refusal)
    }

    spec earlier = contents
    spec edited = after
    contents = after
    contents.scene.lower_ranks()
    spec latest = TakenStep {
      step,
      before: earlier,
      labels,
      change,
      created,
      edited,
      after: contents,
    }

    proof locks_hold_after_step(latest, @edits, at, before.scene)
    proof poses_hold_after_step(latest, @edits, at, before.scene)
    spec trail = Trail { steps: trail.steps + [latest] }

    reported.push(NewIdsView.of(created))
    if step.label() is some(label) { labels[label] = created }
    after_step()
  }

  (contents, reported)
}

fn blame(at: Int, take refusal: error.Error) -> error.Error {
  error.with_field(refusal, "edits[{at}]")
}
