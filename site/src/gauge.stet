// Shows where a looseness falls against the acceptable range.
import ../../share/fit { Microns, Recipe }
import ../../share/wording { microns }

// The range takes the middle 60% of the track. A looseness outside it goes near the end.
fn percent_along(recipe: Recipe, looseness: Microns) -> Int {
  width = (recipe.loosest - recipe.tightest).units
  if width == 0 and looseness == recipe.tightest { return 50 }
  if looseness < recipe.tightest { return 8 }
  if looseness > recipe.loosest { return 92 }
  20 + 60 * (looseness - recipe.tightest).units / width
}

pub view Gauge(recipe: Recipe, looseness: Microns) {
  <span class="gauge" class.outside={not recipe.accepts(looseness)}>
    <span class="gauge-track" aria-hidden="true">
      <span class="gauge-needle" style.left="{percent_along(recipe, looseness)}%"></span>
    </span>
    "{microns(looseness)} µm"
  </span>
}

const usual = Recipe { tightest: 5, loosest: 20, balls: 8 }

expect percent_along(usual, 5) == 20 and percent_along(usual, 20) == 80
expect percent_along(usual, 4.9) == 8 and percent_along(usual, 20.1) == 92
expect percent_along(Recipe { ..usual, loosest: 5 }, 5) == 50
