// The form in which the browser keeps one of the player's own crossings.
import json { Json }
import ./custom { Custom, Role, check_limits }
import ./layout { Layout }
import ./rig { Rope }

// There are no `star_ropes` until the crossing has a star.
pub data Saved is Json {
  name: Text,
  layout: Layout,
  ropes: List<Rope>,
  star_ropes: List<Rope>,
  role: Role,
}

pub fn Saved.of(custom: Custom) -> Saved {
  Saved {
    name: custom.name,
    layout: custom.layout,
    ropes: custom.plan.ropes,
    star_ropes: custom.star?.ropes else [],
    role: custom.role,
  }
}

pub fn Saved.check(self) { check_limits(@name, @layout) }

// Saved text may have been changed, so the star is kept only if its rig would still earn it.
pub fn Saved.restore(self) -> Custom {
  var custom = Custom(@name, layout: @layout, role: @role)
  bare = @layout.level()
  custom.rerig(bare.rig_of(@ropes))
  custom.award_star(bare.rig_of(@star_ropes)) catch _ { return custom }
  custom
}
