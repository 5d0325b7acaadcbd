// Checks for the scripts in test/, which fail where a test would use `expect`.

import clipper { Capped }
import ./measuring { closing_fault }
import ./scenes { Scene }

pub data Wrong { scene: Text, what: Text }

// Caps a closed mesh, which has to come back closed within the time limit.
pub fn capped_within(limit: Duration, name: Str, scene: Scene) -> Capped<4> {
  start = Clock.monotonic()
  made = scene.capped()
  took = Clock.monotonic() - start
  if took > limit { fail Wrong { scene: name, what: "it took {took}" } }
  if closing_fault(made) is some(what) { fail Wrong { scene: name, what } }
  made
}
