// Revision numbers repeat once an earlier copy of the data is put back. So a decision also names
// what it's about by a hash of its contents, which is short enough to send for a plan of any size.
import codec
import json { Json }
import sha256

pub fn fingerprint_of<T: Json>(contents: T) -> Text {
  codec.hex(sha256.sha256(json.encode(contents)))
}
