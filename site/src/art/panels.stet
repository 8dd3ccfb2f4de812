// The room that the canvas leaves for the panels over it, in CSS pixels. The scoreboard is at the
// top of the screen, and the mirror and the buttons are at the bottom. These figures and
// breakpoints have to match views/scoreboard.css and views/cab.css, and the tests check them
// against the real panels and the measured `screens` in helpers.tests.
//
// The figures are fixed, since the panels' real sizes change with the faces and the mirror's words,
// and would jolt the picture. The truck's and the bubbles' differ, because they measure different
// things:
// - None of the truck may be hidden, so its figures are the panels' own edges, with a font of up to
//   20 px. The camera adds the truck's size. Each pixel here hides some of the road ahead.
// - The bubbles' figures are for the middle of a honk or a "Come on!". They keep its words clear at
//   the usual font, and let its rim go under a panel.

pub table Layout   | truck_top: F64 | truck_bottom: F64 | bubble_top: F64 | bubble_bottom: F64 {
  // The panels are full size, and the mirror is above the big button.
  roomy            | 145.0          | 145.0             | 140.0           | 150.0
  // On a short screen they're smaller, and the mirror is beside the button.
  short            | 118.0          | 80.0              | 120.0           | 85.0
  // The mirror is squeezed there, so that at a large font its words take more lines.
  short_and_narrow | 118.0          | 100.0             | 120.0           | 85.0
  // The mirror is above the button again. The truck isn't kept clear on a screen this small.
  tiny             | 118.0          | 100.0             | 120.0           | 150.0
}

// A bubble's middle stays this far from either side of the screen.
pub const bubble_side = 55.0

// Both 480s are breakpoints in the style sheets. From 640 up, the mirror has room for its words.
pub fn layout_for(width: F64, height: F64) -> Layout {
  if height > 480.0 { return :roomy }
  if width < 480.0 { return :tiny }
  if width < 640.0 { :short_and_narrow } else { :short }
}
