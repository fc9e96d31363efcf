// The secrets that open actors' sheets.
import codec
import sha256

pub fn new() -> Text { codec.hex(Random.bytes(16)) }

// Any code can read an index, so sheets are indexed by this and not by the link itself.
pub fn fingerprint(link: Str) -> Text { codec.hex(sha256.sha256(link)) }
