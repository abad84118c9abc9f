// The steps that take a fit from rough, through close, to exact: how many there are, what each aims
// for, and how stiff the tables are. fit.stet takes the steps, and learn.stet chooses among the
// fits.
import ./evidence { Pair }
import ./fit { Aim, Fit, Stiffness }
import ./recipes { Recipe }

// A table that's this stiff stays straight.
const rigid = 1e3

// Starts with straight tables and a wide tolerance, and then lets the tables bend more and more.
pub fn rough_fit(recipe: Recipe, pairs: [Pair]) -> Fit {
  var fit = Fit.unchanged(recipe), tolerance = 512.0
  if recipe.shape is :before_mix {
    // With no curves to compete for a bend, the tables can loosen sooner. But they may have far to
    // go, and a tone that overshoots into black stays there, so the steps are short.
    for tones in [rigid, 0.1, 0.003, 1e-4, 1e-5, 1e-5, 1e-5, 1e-5] {
      stiffness = Stiffness { tones, curves: rigid, friction: tolerance / 16.0 }
      for _ in 0..2 {
        fit.improve(pairs, fit.aim_close(pairs, tolerance), stiffness)
      }

      tolerance /= 2.0
    }
  } else {
    for amount in [rigid, rigid, 3.0, 0.3, 0.03, 0.01, 0.003, 0.001] {
      stiffness = Stiffness { tones: amount, curves: amount }
      fit.improve(pairs, fit.aim_close(pairs, tolerance), stiffness)
      tolerance /= 2.0
    }
  }

  fit.refine(pairs, fit.aim_close(pairs, 16.0), supple)
  fit
}

const supple = Stiffness { tones: 1e-4, curves: 0.001 }

// If both sides are fitted from the start, the curves can take a corner that belongs before the
// mix. So they're also added to a fit that has learned its tone tables.
pub fn with_curves(rough: Fit, pairs: [Pair]) -> Fit {
  var fit = rough.on_both_sides()
  for curves in [0.1, 0.01, 0.001, 0.001] {
    fit.improve(pairs, fit.aim_close(pairs, 8.0), Stiffness { ..supple, curves })
  }

  fit
}

// Goes far enough to tell which fit will round best.
pub fn close_fit(take rough: Fit, pairs: [Pair]) -> Fit {
  var fit = rough
  for tolerance in [16.0, 8.0, 4.0, 2.0] {
    fit.refine(pairs, fit.aim_close(pairs, tolerance), supple)
  }

  for margin in [0.1, 0.05, 0.02] {
    fit.refine(pairs, Aim.to_round(margin), stiffness_at(margin))
  }

  fit
}

// Goes on until the fit rounds as the editor did, if the editor's arithmetic follows its recipe.
pub fn exact_fit(take close: Fit, pairs: [Pair]) -> Fit {
  var fit = close
  if fit.recipe.shape.has_tones {
    for _ in 0..2 {
      fit.refine(pairs, fit.aim_close(pairs, 12.0), Stiffness { tones: 1e-6, curves: 0.003 })
    }
  }

  for margin in [0.1, 0.05, 0.05, 0.02, 0.02, 0.01, 0.01, 0.005] {
    fit.refine(pairs, fit.aim_exact(pairs, margin), stiffness_at(margin))
  }

  fit
}

// The smaller the margin, the fewer pairs there are to pull on a curve.
fn stiffness_at(margin: F64) -> Stiffness { Stiffness { ..supple, curves: 1e-4 * margin } }
