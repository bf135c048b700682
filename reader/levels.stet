// The brightness of the ink and of the paper in some part of a sweep.

pub data Levels { black: F64 = F64.infinity(), white: F64 = 0.0 }

pub fn Levels.add(edit self, level: F64) {
  @black = min(@black, level)
  @white = max(@white, level)
}

pub fn Levels.contrast(self) -> F64 { @white - @black }

// Blur and noise can hide about this share of the contrast.
const slack = 0.15

// Whether a level is too bright to be this label's paper.
pub fn Levels.is_too_bright(self, level: F64) -> Bool { level > @white + slack * @contrast() }

// Whether a level is too dark to be this label's ink.
pub fn Levels.is_too_dark(self, level: F64) -> Bool { level < @black - slack * @contrast() }
