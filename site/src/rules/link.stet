// What follows the # of a link: a crossing as JSON in base64, and then a fingerprint of that text.
// Without one, damage could turn a crossing into another that can also be won.
import codec
import json { Json }
import sha256
import ./custom { Custom }
import ./flaw { Flaw }
import ./layout { Layout }
import ./rig { Rope }

const fingerprint_size = 32

// What a link holds: the crossing, its star's length and the rig that earned it.
pub data Shared is Json { name: Text, layout: Layout, star: Int, ropes: List<Rope> }

spec fn describes(shared: Shared, custom: Custom) -> Bool {
  shared.name == custom.name
    and shared.layout == custom.layout
    and custom.star is some(star)
    and shared.ropes == star.ropes
    and shared.star == shared.ropes.sum(rope => rope.feet)
}

pub fn Shared.of(custom: Custom) -> Shared? {
  claim (result is none) == (custom.star is none)
  claim if result is some(shared) { describes(shared, custom) }

  star = try custom.star
  Shared { name: custom.name, layout: custom.layout, star: star.used(), ropes: star.ropes }
}

// Anyone can write a link, so its rig is tried before it's believed.
pub fn Shared.accept(self) -> Custom {
  claim if succeeds { describes(self, result) }
  claim if succeeds {
    result.plan.ropes.is_empty() and result.role == :friend(none)
  }

  var custom = Custom(@name, layout: @layout, role: :friend(none))
  winner = @layout.level().rig_of(@ropes)
  if winner.ropes != @ropes or winner.used() != @star { fail Flaw.unwon }
  custom.award_star(winner)
  custom
}

pub fn fingerprint(text: [u8]) -> Text { codec.hex(sha256.sha256(text)[..fingerprint_size / 2]) }

pub fn write(shared: Shared) -> Text { seal(json.encode(shared)) }

pub fn open(text: Str) -> Custom {
  claim if succeeds { parse(text) is some(sent) and describes(sent, result) }
  claim if succeeds {
    result.plan.ropes.is_empty() and result.role == :friend(none)
  }

  shared = parse(text) else fail Flaw.damaged
  shared.accept()
}

// A link holds just what was put in it.
pub proof fn arrives_whole(shared: Shared) { claim parse(write(shared)) == shared }

fn parse(text: Str) -> Shared? { json.try_decode<Shared>(try unseal(text)) }

fn seal(contents: Str) -> Text {
  body = codec.base64_url(contents)
  body + fingerprint(body)
}

fn unseal(text: [u8]) -> Text? {
  if text.size < fingerprint_size { return none }
  body = text[..text.size - fingerprint_size]
  if text[body.size..] != fingerprint(body).bytes { return none }
  contents = try codec.from_base64_exact(body, codec.base64_url_safe)
  try contents.utf8()
}
