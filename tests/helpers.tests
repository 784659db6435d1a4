import bundling { Point }

pub fn at(x: F64, y: F64) -> Point { Point { x, y } }
