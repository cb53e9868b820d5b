import ./drum { Drum }
import ./fixtures { drum_of }
import ./jacobi
import ./spectrum

fn pasted(left: F64, right: F64) -> Drum {
  drum_of("ellipse 400 280; drive 0 0; weight -60 20 {left} 90; weight 90 -30 {right} 40")
}

fn oval_grid() -> Grid { Grid(pasted(1.0, 1.0).outline, 400) }

fn solved(left: F64, right: F64) -> List<jacobi.Eigenpair> {
  grid = oval_grid()
  spectrum.lowest_pairs(grid, membrane.masses(pasted(left, right), grid), 5)
}

// Its units are the grams above 1 in each weight.
fn model_that_knows(amounts: [(F64, F64)]) -> Model {
  grid = oval_grid()
  masses = membrane.masses(pasted(1.0, 1.0), grid)
  pastes = [pasted(2.0, 1.0), pasted(1.0, 2.0)].map(heavier => {
    var added = membrane.masses(heavier, grid)
    add_multiple(edit added, -1.0, masses)
    added
  })

  var model = Model(grid, masses, pastes)
  for (left, right) in amounts {
    for pair in solved(left, right) { model.learn(pair.vector) }
  }

  model
}

test "the model is exact where it has learned, and learns nothing twice" {
  model = model_that_knows([(1.0, 1.0), (7.0, 3.0)])
  for i, value in model.lowest(5, [6.0, 2.0]) {
    expect (value / solved(7.0, 3.0)[i].value).is_near(1.0, 1e-8)
  }

  expect model_that_knows([(1.0, 1.0), (7.0, 3.0), (1.0, 1.0)]).shapes == model.shapes
}

test "between the amounts that it knows, the model is within a cent, and never too low" {
  model = model_that_knows([(1.0, 1.0), (1.0, 9.0), (9.0, 1.0), (9.0, 9.0)])
  (left, right) = (each(1.5, 4.0, 8.0), each(1.0, 3.0, 6.0))
  exact = solved(left, right)
  for i, value in model.lowest(3, [left - 1.0, right - 1.0]) {
    expect 1.0 - 1e-12 < value / exact[i].value < 1.001
  }
}
