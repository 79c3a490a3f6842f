// The outlines of a crow, which the canvas and the notebook's portraits share. It faces right, with
// its feet at the origin.
import ../flock { Name }

pub const black = "#1c1b24"
pub const sheen = "#343850"
pub const horn = "#3d3b44"

pub const body =
  "M15 -30C19 -20 14 -9 2 -8.5C-5 -8 -11 -10 -15 -11L-33 -5L-35 -10L-17 -19C-10 -25 -2 -28 5 -33Z"

pub const folded_wing = "M7 -26C9 -16 -4 -12 -26 -11C-16 -21 -3 -30 7 -26Z"
pub const head = "M4 -30C3 -42 17 -43 19.5 -36L19 -29L15 -25Z"
pub const beak = "M18 -37.2Q27 -36.5 30.5 -31.5Q24 -30.5 18 -30.8Z"

// This one is measured from the shoulder, and points straight up.
pub const spread_wing = "M8 0C14 -14 10 -28 2 -44L-1 -35L-5 -45L-7 -34L-13 -41L-12 -30L-19 -34L-16 -24C-18 -14 -14 -4 -11 2Z"

// Each crow has a mark to be known by, and a color for its name.
pub data Look { size: F64, color: Literal, mark: Literal, mark_color: Literal }

const speckles = "M8 -24l1.6 1.4l-1.8 1zM12 -21l1.6 1.4l-1.8 1zM12.5 -26l1.6 1.4l-1.8 1zM8 -18l1.6 1.4l-1.8 1zM7 -34l1.6 1.4l-1.8 1zM3 -27l1.6 1.4l-1.8 1z"
const tuft = "M5 -35L-1 -41L6 -39L3 -46L9.5 -41L10 -47L14 -39Z"
const hackles = "M18 -30L21 -24L17.5 -25L19 -19L15.5 -22L15 -16L11 -27Z"
const collar = "M3.6 -31.6Q9 -25.5 17 -27.5L16.6 -23.5Q7 -22 1 -30Z"
const pale_feather = "M3 -23Q-6 -15 -23 -12.5Q-9 -18 3 -23Z"

pub table look(name: Name) -> Look {
  :pepper  => Look { size: 1.0, color: "#b3402a", mark: speckles, mark_color: "#e8e2d4" }
  :bramble => Look { size: 0.98, color: "#7b3f86", mark: tuft, mark_color: "#1c1b24" }
  :soot    => Look { size: 1.14, color: "#3f4a56", mark: hackles, mark_color: "#1c1b24" }
  :parson  => Look { size: 1.04, color: "#1f6a72", mark: collar, mark_color: "#f1ebdc" }
  :mote    => Look { size: 0.82, color: "#8a5d0c", mark: pale_feather, mark_color: "#d8d2c4" }
}
