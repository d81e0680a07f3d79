import ./example_files { Draft, opening }
import ./temperatures { Temperatures }

const layers = "{opening(width: 100)}\nlayer eps 30\n"

fn compared(text: Str, max_sweeps: Size) -> Comparison? {
  compare(text, wall_file.parse(text), max_sweeps)
}

test "pieces are the separate stretches that a part's lines cover" {
  (lines, pieces) = each(
    ("stud osb 20 at 10 every 40 as a", 3),
    ("stud osb 20 at 10 every 20 as a", 1),
    ("stud osb 10 at 90 as a\nstud osb 10 at 0 as a", 2),
    ("stud osb 10 at 0 every 20 as a\nstud brick 100 at 0", 5),
    ("stud osb 10 at 0 every 20 as a\nstud brick 50 at 10 as a", 2),
    ("patch osb along 20 to 40 depth 0 to 10 as a\npatch osb along 0 to 20 depth 20 to 30 as a", 1),
  )

  expect compared("{layers}{lines}", 50_000) is some(found) and found.parts[0].pieces == pieces
}

fn expect_figures_of(draft: Draft, max_sweeps: Size, found: Figures?) {
  scene = wall_file.parse(draft.text())
  solution = solver.solve(scene.wall, max_sweeps)
  expect (found is not none) == solution.is_settled
  figures = found else return

  temperatures = Temperatures(scene, solution)
  expect figures.u_value == solution.u_value(scene.wall)
  expect temperatures.surface.has(figures.coldest)
  expect temperatures.surface.all(spot => spot >= figures.coldest)
  expect figures.is_at_risk == not temperatures.wet_surface().is_empty()
}

test "the figures have the very bits of the shorter file's, if it settles" (draft: Draft) {
  max_sweeps = each(100, 200, 50_000)
  found = compared(draft.text(), max_sweeps)
  expect_figures_of(draft, max_sweeps, found?.whole)
  comparison = found else return

  expect comparison.parts.map(part => part.name) == draft.parts()
  for part in comparison.parts {
    expect_figures_of(draft.without(part.name), max_sweeps, part.without)
  }

  expect_figures_of(draft.layers_alone(), max_sweeps, comparison.layers_alone)
}
