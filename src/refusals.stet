// What a client is told when a scene refuses a change.
import error
import ./scene { Refusal }

pub fn explain(refusal: Refusal) -> error.Error {
  match refusal {
    :no_such_object(id) => error.conflict("this set has no object {id}", code: "no_such_object")
    :stage_is_fixed => error.conflict("the stage itself can't be edited", code: "stage_is_fixed")
    :locked(id) => error.conflict("object {id} is locked to a real prop", code: "locked")
    :inside_itself => error.conflict("an object can't go inside itself", code: "inside_itself")
    :cannot_aim => error.conflict("only a light or a camera can aim", code: "cannot_aim")
    :aims_at_itself => error.conflict("an object can't aim at itself", code: "aims_at_itself")
    :not_a_group => error.conflict("only a group can be dissolved", code: "not_a_group")
    :out_of_reach => error.conflict(
      "an object would be over {scene.reach} mm from the stage's origin",
      code: "out_of_reach",
    )
  }
}
