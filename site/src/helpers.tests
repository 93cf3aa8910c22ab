import ./fabric { Fabric }
import ./grid { Stitch }
import ./loops { Loop }
import ./patterns { Kind, Pattern }

pub fn at(x: Int, y: Int) -> Stitch { Stitch { x, y } }

pub fn fabric_with(pattern: Pattern, irregular: [(Stitch, Kind)]) -> Fabric {
  Fabric { pattern, irregular: Map.of(irregular, entry => entry) }
}

pub fn around(stitches: [Stitch]) -> Loop {
  Loop.outlining(stitches) else panic("these stitches have no outline")
}
