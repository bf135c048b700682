// Takes a look at a strip, and decides what it can be trusted with.
//
// Any look can show a rival or a second label, since that can only get a sweep refused. Giving a
// number takes more, and so does giving an attempt a part of one.

import ./matching { Match, Strip, capped, match_strip }
import ./ranking { Misfits }
import ./stroke { Stroke }

// What counts against all the looks along one stroke. `jerk` is the size of its worst, in modules.
pub data StrokeFlaws {
  jerk: F64 = 0.0,
  is_second_choice: Bool = false,
  has_stretched_guard: Bool = false,
}

pub fn flaws_of(stroke: Stroke) -> StrokeFlaws {
  StrokeFlaws {
    jerk: stroke.worst_jerk().size,
    is_second_choice: stroke.is_second_choice,
    has_stretched_guard: stroke.has_stretched_guard(),
  }
}

// A larger jerk may be a falter, which can stretch symbols into clear but wrong ones. The doubts
// beside those get a sweep refused, but another sweep could fill them in.
const most_steady_jerk = 0.3

fn StrokeFlaws.is_steady(self) -> Bool { @jerk <= most_steady_jerk }

// A scuff is far likelier than a hand to put a landmark a whole module out of line.
const misfit_of_one_module_jerk = 600.0

// Returns none if the strip is too unlike a label to measure.
pub fn take_look(strip: Strip, flaws: StrokeFlaws) -> Misfits? {
  matched = try match_strip(strip)
  jerk_misfit = misfit_of_one_module_jerk * (flaws.jerk * flaws.jerk)
  Misfits {
    common: capped(F64(matched.guard_misfit()) + jerk_misfit),
    symbols: matched.misfits.symbols,
    can_give_number: can_give_number(matched, flaws),
    is_steady: flaws.is_steady(),
  }
}

// In modules. It allows for one speck.
const most_margin_ink = 1.25

// One whole module of the wrong color fits worse than this.
const most_jerky_guard_misfit = 120

// These are all the reasons why a look can't give a number, however well its symbols fit.
fn can_give_number(matched: Match, flaws: StrokeFlaws) -> Bool {
  // A dark margin only costs as much as one bad scuff. But it's all that tells some labels with
  // light bars from other labels with dark ones.
  if matched.margin_ink > most_margin_ink { return false }

  // The guard may have taken in some dark ground, so the blank beyond it needn't be a margin.
  if flaws.has_stretched_guard { return false }

  // Such a stroke is only followed so that a second label isn't missed.
  if flaws.is_second_choice { return false }

  // A hand that jerks still crosses the guards where its stroke says. If they don't fit, the jerk
  // is likelier a mark that hid a landmark: the symbols after it are stretched into others, and a
  // guard is squeezed to make room.
  flaws.is_steady() or matched.guard_misfit() <= most_jerky_guard_misfit
}
