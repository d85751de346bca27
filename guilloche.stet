// Traces the looping curves of nested gears and rotating arms, and weaves them into bands between
// two outlines. README.md has examples, and each type is described where it's declared.

pub module

import ./src/band
import ./src/chain
import ./src/curve
import ./src/frame
import ./src/gears
import ./src/kit
import ./src/layout
import ./src/outline
import ./src/plane
import ./src/problem
import ./src/ratio

pub type Whole = ratio.Whole

pub type Problem = problem.Problem
pub type Ratio = ratio.Ratio
pub type Point = plane.Point
pub type Arm = chain.Arm
pub type Curve = curve.Curve
pub type Symmetry = chain.Symmetry
pub type Gears = gears.Gears
pub type Stage = gears.Stage
pub type Track = gears.Track
pub type Kit = kit.Kit
pub type Pairing = kit.Pairing
pub type Outline = outline.Outline
pub type Frame = frame.Frame
pub type Petals = layout.Petals
pub type Band = band.Band
