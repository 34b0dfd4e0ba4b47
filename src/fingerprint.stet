// A short text that stands for a long value. A page sends it back to say what it showed, since the
// value itself may not fit in a request.
import codec
import json { Json }
import sha256

pub fn of<T: Json>(value: T) -> Text { codec.hex(sha256.sha256(json.encode(value))) }
