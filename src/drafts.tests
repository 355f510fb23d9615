// Generates batches, and works out what each should do by giving the model its edits one at a time.
import json { Tree }
import ./bodies { batch }
import ./contents { NewIdsView, Report }
import ./edits { Edit }
import ./generated { DrawnEdit, Near }
import ./model { Model }

// Whether a step names an object that the batch created by its id, by a label or as a copy.
pub type Naming = by_id | by_label | as_copy

// Most generated edits are refused, so those are left out of the batch unless `keeps_refused`.
pub data Draft { steps: [(DrawnEdit, Naming); 10], keeps_refused: Bool }

// Every batch begins by adding a group with a light in it, and duplicating that. Generated steps
// alone would seldom leave a later one a copy to name.
const opening: List<(DrawnEdit, Naming)> = [
  (:add(:group, 0, Near { x: 9, y: 0, z: 0, turns: 1 }), :by_label),
  (:add(:light, 0, Near { x: 1, y: 2, z: 3, turns: 0 }), :by_label),
  (:duplicate(0, none, none), :by_label),
]

pub data Trial {
  body: Text,
  edits: List<Edit>,  // the same steps, with ids for labels, up to any that's refused
  refused_at: Int?,
  next: Model,
  report: Report,
}

pub fn Draft.trial(self, model: Model, based_on: Int) -> Trial {
  var next = copy model, edits = List<Edit>(), reported = List<NewIdsView>(), written = List<Text>()
  var refused_at: Int? = none
  for (drawn, naming) in opening + @steps[..] {
    // A step may name any object that the batch has created, even one that has gone.
    created = List.filled_by(next.next_id - model.next_id, at => model.next_id + at)
    change = drawn.edit_of(if naming == :by_id { next.ids() } else { created + next.ids() })
    after = next.after(change)
    if after is none and not @keeps_refused { continue }

    written.push(write_step(change, naming, reported))
    edits.push(change)
    taken = after else {
      refused_at = reported.size
      break
    }

    alone = next.report(change, taken, based_on)
    reported.push(NewIdsView { created: alone.created, copies: alone.copies })
    next = taken
  }

  body = batch(written.map(step => step[..]))
  Trial { body, edits, refused_at, report: model.batch_report(reported, next, based_on), next }
}

// Each step that creates something is labeled with its place.
fn write_step(change: Edit, naming: Naming, reported: [NewIdsView]) -> Text {
  var step = json.decode<Tree>(json.encode(change))
  for name in ["object", "parent", "target"] {
    if step.at(name).as_int() is some(id) { _ = step.put(name, name_of(id, naming, reported)) }
  }

  if change is :reparent(it) {
    _ = step.put("objects", :list(it.objects.map(id => name_of(id, naming, reported))))
  }

  if change is :add(_) | :duplicate(_) { _ = step.put("as", :text("{reported.size}")) }
  step.json()
}

fn name_of(id: Int, naming: Naming, reported: [NewIdsView]) -> Tree {
  if naming == :by_id { return json.from_int(id) }
  for at, step in reported {
    copied = step.copies.first_where(each => each.id == id)
    if step.created == id and (naming == :by_label or copied is none) { return :text("{at}") }
    if copied is some(it) {
      maker = reported.find_where(other => other.created == it.original)
      original: Tree = if maker is some(place) {
        :text("{place}")
      } else {
        json.from_int(it.original)
      }

      return json.decode<Tree>(json.object().put("copy_of", original).put("in", "{at}").finish())
    }
  }

  json.from_int(id)
}
