// How points are written, on the page and in routes.csv.

// Rounding first keeps a tiny loss from being written as -0.00.
pub fn rounded(points: F64, places: Int = 2) -> Text { points.round_to(places).to_fixed(places) }
