// How the skin moves when it's driven at one pitch: a sum of its patterns, in which each counts for
// more the nearer its own pitch is, and the more it moves at the driving spot.
//
// A `Blend` has the amount of each solved pattern, and gives only the shares that are printed. A
// `Sway` is the whole motion, with the higher patterns too, and it's what moves the sand.
import ./algebra { add_multiple }
import ./grid { Grid }
import ./membrane { damping }
import ./outline { Point }
import ./pattern { Pattern }
import ./spectrum { Spectrum }

// How much of a pattern moves in step with the drive, and how much a quarter of a cycle behind it.
pub data Ingredient { index: Size, in_step: F64, behind: F64 }

pub type Blend { pub readonly hertz: F64, pub readonly ingredients: List<Ingredient> }

// Its ingredients are the patterns that move at the driving spot, and each is there once.
pub spec fn Blend.has_just_the_moving(self, patterns: [Pattern]) -> Bool {
  @ingredients.map(ingredient => Int(ingredient.index))
    == range_list(0, patterns.size).filter(i => patterns[i].at_drive.abs() >= 0.01)
}

pub fn Blend.new(spectrum: Spectrum, hertz: F64) -> Blend {
  // A pattern that's motionless at the driving spot is left out, and every other is blended in.
  claim identical(result.hertz, hertz) and result.has_just_the_moving(spectrum.patterns)

  var ingredients = List<Ingredient>()
  for index, pattern in spectrum.patterns {
    if pattern.is_driven() {
      (in_step, behind) = response(pattern, hertz)
      ingredients.push(Ingredient { index, in_step, behind })
    }
  }

  Blend { hertz, ingredients }
}

// The steady motion of a damped oscillator under a force at the driving spot.
fn response(pattern: Pattern, hertz: F64) -> (F64, F64) {
  detuning = 1.0 - (hertz / pattern.hertz).powi(2)
  stiffness = pattern.moving_mass * pattern.hertz.powi(2)
  scale = pattern.at_drive / stiffness / (detuning.powi(2) + damping.powi(2))
  (scale * detuning, scale * damping)
}

// A pattern's part of a blend's energy of motion. Patterns are numbered from 1.
pub data Share { number: Int, fraction: F64 }

// The largest share comes first.
pub fn Blend.shares(self, spectrum: Spectrum) -> List<Share> {
  energies = @ingredients.map(part => {
    (part.in_step.powi(2) + part.behind.powi(2)) * spectrum.patterns[part.index].moving_mass
  })

  total = energies.sum()
  List
    .filled_by(energies.size, i => Share {
      number: @ingredients[i].index + 1,
      fraction: energies[i] / total,
    })
    .sorted_by(share => -share.fraction)
}

// The skin's whole motion at one pitch, node by node.
pub type Sway { pub readonly hertz: F64, in_step: List<F64>, behind: List<F64> }

// `stand_ins` are for the patterns above the solved ones.
pub fn Sway.new(spectrum: Spectrum, stand_ins: [Pattern], hertz: F64) -> Sway {
  // Of the solved patterns just the moving ones are used, so no other can add to the motion.
  claim identical(
    result,
    add_up(
      spectrum.grid,
      spectrum.patterns.filter(pattern => pattern.at_drive.abs() >= 0.01),
      stand_ins,
      hertz,
    ),
  )

  add_up(spectrum.grid, spectrum.patterns.filter(pattern => pattern.is_driven()), stand_ins, hertz)
}

fn add_up(grid: Grid, solved: [Pattern], higher: [Pattern], hertz: F64) -> Sway {
  zeros = List.filled(grid.nodes.size, 0.0)
  var sway = Sway { hertz, in_step: zeros, behind: zeros }

  // The higher patterns make a sharp peak at the driving spot. Beside that, all else would look
  // still, so the solved ones set the scale if they can.
  sway.add(solved)
  var widest = sway.widest()
  sway.add(higher)
  if widest == 0.0 { widest = sway.widest() }
  if widest == 0.0 { return sway }
  Sway {
    hertz,
    in_step: sway.in_step.map(motion => motion / widest),
    behind: sway.behind.map(motion => motion / widest),
  }
}

fn Sway.add(edit self, patterns: [Pattern]) {
  for pattern in patterns {
    (in_step, behind) = response(pattern, @hertz)
    add_multiple(edit @in_step, in_step, pattern.shape)
    add_multiple(edit @behind, behind, pattern.shape)
  }
}

fn Sway.widest(self) -> F64 {
  var widest = 0.0
  for node in 0..@in_step.size { widest = max(widest, @in_step[node].hypot(@behind[node])) }
  widest
}

// How widely the skin swings at a point. The widest is about 1, but for a peak at the driving spot.
pub fn Sway.swing(self, grid: Grid, at: Point) -> F64 {
  grid.sample(@in_step, at).hypot(grid.sample(@behind, at))
}
