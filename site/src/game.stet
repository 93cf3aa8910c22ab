// The game that's being played, and all that can be done in it.
import ./fabric { Fabric }
import ./survey { Survey }

pub var survey = Survey.of(Fabric.crocheted(:acorn, Random.below(1_000_000_000)))

pub live pattern = @survey.pattern()
