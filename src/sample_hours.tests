// An hour's entries from four nodes, for tests of a station whose warning level is 200.
pub const low = "0:exaggerate 150 160 199"
pub const just_below = "199 199 199 199"
pub const at_level = "200 200 200 200"
pub const high = "250 250 250 250"
pub const hidden = "0:downplay 100 200 200"  // The figure is 100, though the honest median is 200.
pub const lost = "- - 900 900"               // There's no figure.
