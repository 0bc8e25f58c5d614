// What follows the # of a link: a crossing as JSON in base64, and then a fingerprint of that text.
// Without one, damage could turn a crossing into another that can also be won.
import codec
import json
import sha256
import ./custom { Custom, Shared, describes }
import ./flaw { Flaw }

const fingerprint_size = 32

pub fn fingerprint(text: [u8]) -> Text { codec.hex(sha256.sha256(text)[..fingerprint_size / 2]) }

pub fn write(shared: Shared) -> Text { seal(json.encode(shared)) }

pub fn open(text: Str) -> Custom {
  claim if succeeds { parse(text) is some(sent) and describes(sent, result) }
  claim if succeeds {
    result.plan.ropes.is_empty() and result.role == :friend(none)
  }

  shared = parse(text) else fail Flaw.damaged
  shared.accept()
}

// A link holds just what was put in it.
pub proof fn arrives_whole(shared: Shared) { claim parse(write(shared)) == shared }

fn parse(text: Str) -> Shared? { json.try_decode<Shared>(try unseal(text)) }

fn seal(contents: Str) -> Text {
  body = codec.base64_url(contents)
  body + fingerprint(body)
}

fn unseal(text: [u8]) -> Text? {
  if text.size < fingerprint_size { return none }
  body = text[..text.size - fingerprint_size]
  if text[body.size..] != fingerprint(body).bytes { return none }
  contents = try codec.from_base64_exact(body, codec.base64_url_safe)
  try contents.utf8()
}
