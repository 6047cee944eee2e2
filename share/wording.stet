// How measurements are written, on the page and in the server's refusals.
import ./fit { Microns, Millimeters, Recipe }

// Sizes are written to the micron, unless they were measured more finely.
pub fn mm(size: Millimeters) -> Text {
  exact: Text = "{size}"
  Text(exact.strip_suffix("0") else exact)
}

pub fn microns(looseness: Microns) -> Text {
  exact: Text = "{looseness}"
  Text(exact.strip_suffix(".0") else exact)
}

pub fn range(recipe: Recipe) -> Text {
  "{microns(recipe.tightest)} to {microns(recipe.loosest)} µm"
}

expect mm(42) == "42.000" and mm(7.9375) == "7.9375"
expect microns(20) == "20" and microns(-0.5) == "-0.5"
