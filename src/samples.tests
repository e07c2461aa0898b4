// What the tests of single modules share.
import ./grids { Grid }
import ./sheets { Sheet }
import ./values { Value }

pub fn grid(text: Str) -> Grid<Value> { Sheet.read(text).grid }
