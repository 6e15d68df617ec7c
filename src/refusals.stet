// What a client is told when an album refuses a change.
import error
import ./album { Refusal }

pub fn error_for(refusal: Refusal) -> error.Error {
  match refusal {
    :no_such_upload => error.not_found()
    :too_many_uploads => error.conflict(
      "This booklet has 2,000 uploads, and can't take more.",
      code: "too_many_uploads",
    )
  }
}
