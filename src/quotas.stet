// Every change loads the whole set, so these limits bound a request's time and memory.
import error

const max_objects = 20_000  // not counting the stage
const max_shots = 1000
const max_subjects = 200_000  // in all of a set's shots together
const max_created = 20_000    // by one batch, counting those that it removes again

pub fn check_objects(count: Int) {
  if count > max_objects { fail set_full("{max_objects} objects") }
}

pub fn check_shots(count: Int) {
  if count > max_shots { fail set_full("{max_shots} shots") }
}

pub fn check_subjects(count: Int) {
  if count > max_subjects { fail set_full("{max_subjects} subjects in its shots") }
}

pub fn check_created(count: Int) {
  if count > max_created {
    fail error.conflict("a batch can't create over {max_created} objects", code: "set_full")
  }
}

fn set_full(limit: error.Sentence) -> error.Error {
  error.conflict("a set can't have over {limit}", code: "set_full")
}
