// The table is any gray from black to white, as the filters turn. So a line of one gray would
// vanish at some angle.

const least_contrast = 50

// The gray in which to draw a line on the table. It's the usual one, wherever that shows.
pub fn gray_to_show(usual: u8, backdrop: u8) -> u8 {
  claim (Int(result) - Int(backdrop)).abs() >= least_contrast
  claim if (Int(usual) - Int(backdrop)).abs() >= least_contrast { result == usual }

  if (Int(usual) - Int(backdrop)).abs() >= least_contrast { return usual }
  if backdrop < 128 { backdrop + least_contrast } else { backdrop - least_contrast }
}
