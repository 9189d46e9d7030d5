// Short ways to write the values that several modules' tests need.
import ./grid { Axis, Grid, Number, Point }

pub fn at(speed: Number, angle: Number) -> Point { Point { speed, angle } }

pub fn grid_of(speeds: Str, angles: Str) -> Grid {
  Grid {
    speeds: Axis.read(speeds) else panic("the speeds are valid"),
    angles: Axis.read(angles) else panic("the angles are valid"),
  }
}
