// A fabric under its fuzz. Each way of learning where its stitches are is a method here, and the
// claims at the top of app.stet say who may call it.
import ./fabric { Fabric }
import ./loops { Loop }
import ./patterns { Pattern }

pub type Hidden { fabric: Fabric }

pub fn Hidden.of(fabric: Fabric) -> Hidden { Hidden { fabric } }

// Only a claim can call this.
pub spec fn Hidden.secret(self) -> Fabric { @fabric }

pub fn Hidden.pattern(self) -> Pattern { @fabric.pattern }
pub fn Hidden.turn(self, route: Loop) -> Int { @fabric.turn(route) }
pub fn Hidden.uncovered(self) -> Fabric { @fabric }
