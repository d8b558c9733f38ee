// Retries a write to the store or to the file of refused lines.
import backoff

// With the backoff's doubling pauses, this rides out about ten seconds of trouble.
const max_attempts = 8

// Tries the write until it works. If it never does, this fails as the last try did.
pub fn with_retries<E>(write: fn() fails E) { backoff.retry_any_failure(write, max_attempts) }
