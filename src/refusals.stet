// What a client is told when an album refuses a change.
import error
import ./album { LockConflict, Refusal }

pub fn error_for(refusal: Refusal) -> error.Error {
  match refusal {
    :no_such_upload | :no_such_frame => error.not_found()
    :lock(conflict) => error_for_lock(conflict)
    :set_aside =>
      error.conflict("That photograph is set aside. Bring it back first.", code: "set_aside")
    :too_many_uploads => error.conflict(
      "This booklet has 2,000 uploads, and can't take more.",
      code: "too_many_uploads",
    )
  }
}

// Clients number the frames from 1.
fn error_for_lock(conflict: LockConflict) -> error.Error {
  match conflict {
    :disturbed(at) => error.conflict("Frame {at + 1} is locked. Unlock it first.", code: "locked")
    :size_not_offered(at) =>
      error.conflict("Frame {at + 1} doesn't offer that size.", code: "size_not_offered")
    :too_small(at) => error.conflict(
      "The picture locked in frame {at + 1} would print below the required resolution.",
      code: "too_small",
    )
    :cropped_too_much(at) => error.conflict(
      "The picture locked in frame {at + 1} would be cropped too much.",
      code: "cropped_too_much",
    )
    :used_twice(first, second) => error.conflict(
      "One photograph would be locked in both frames {first + 1} and {second + 1}.",
      code: "used_twice",
    )
    :out_of_order(first, second) => error.conflict(
      "The pictures locked in frames {first + 1} and {second + 1} would be out of date order.",
      code: "out_of_order",
    )
  }
}
