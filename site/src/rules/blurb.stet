// What the panel and the hint say of a crossing that a player has set.
import ./custom { Role }
import ./rig { Rig }

pub table brief(role: Role, has_star: Bool) -> Str {
  :setter    | false => "Get her across it as it stands, and you can share it."
  :setter    | true  => "It's ready to share. Any edit but renaming will withdraw its star."
  :friend(_) | false => "This one came from a link."
  :friend(_) | true  => "This one came from a link. It can be won, star and all."
}

pub fn hint(star: Rig) -> Text {
  "The setter got her across on {star.ropes.size.with_noun("rope", "ropes")}, "
    + "with {star.used()} ft cut."
}
