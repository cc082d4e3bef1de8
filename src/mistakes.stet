import error

// The 400 for a mistake at this path in a request's body, or this name in its query.
pub fn mistake(path: Str, take reason: error.Sentence) -> error.Error {
  error.with_field(error.bad_request(reason), path)
}
