import ../patterns { Kind, Pattern }

pub data Yarn { hue: Int, saturation: Int, lightness: Int }

fn yarn(hue: Int, saturation: Int, lightness: Int) -> Yarn { Yarn { hue, saturation, lightness } }

// The yarn's color where this much light falls on it, with 1 for its own color.
pub fn Yarn.color(self, light: F64 = 1.0, opacity: F64 = 1.0) -> Text {
  // Pale yarn would look gaudy in shadow if it kept all of its saturation.
  saturation = F64(@saturation) * min(0.3 + 0.7 * light, 1.0)
  "hsl({@hue} {saturation}% {min(F64(@lightness) * light, 97.0)}% / {opacity})"
}

// The colors at the middle of a piece and at its edge. The rounds between shade from one to the
// other.
table dyes_of(pattern: Pattern) -> (Yarn, Yarn) {
  :acorn   => (yarn(44, 72, 66), yarn(24, 52, 52))
  :petal   => (yarn(30, 80, 84), yarn(-26, 54, 70))
  :oyster  => (yarn(340, 44, 80), yarn(252, 30, 62))
  :pod     => (yarn(62, 56, 70), yarn(118, 28, 48))
  :hat     => (yarn(42, 62, 80), yarn(34, 68, 52))
  :lettuce => (yarn(56, 62, 78), yarn(104, 40, 46))
  :orchid  => (yarn(378, 64, 82), yarn(286, 38, 56))
  :reef    => (yarn(50, 80, 76), yarn(-8, 62, 68))
}

// The round beyond the pattern's last is a border. Nothing is hidden there, so the chart dulls it.
pub const border_yarn = yarn(40, 34, 80)
const dulled_border = yarn(186, 20, 36)

pub fn yarn_of_round(pattern: Pattern, round: Int) -> Yarn {
  (middle, edge) = dyes_of(pattern)
  if round > pattern.rounds { return dulled_border }
  blend(middle, edge, round, pattern.rounds)
}

fn blend(from: Yarn, to: Yarn, part: Int, whole: Int) -> Yarn {
  Yarn {
    hue: from.hue + (to.hue - from.hue) * part / whole,
    saturation: from.saturation + (to.saturation - from.saturation) * part / whole,
    lightness: from.lightness + (to.lightness - from.lightness) * part / whole,
  }
}

// style.css has these two colors as well.
pub table yarn_of_kind(kind: Kind) -> Yarn {
  :cup    => yarn(214, 82, 52)
  :ruffle => yarn(8, 84, 52)
}
