// The stars that several tests use, as rows of mass,x,y,z,vx,vy,vz.

// A lone star's errors can be worked out by hand. This one's speed is 3/16, which is 0 with one
// fractional bit, 1/4 with two, and exact with four.
pub const lone_star: List<Text> = ["1,0,0,0,0.1875,0,0"]

// Two stars orbit a third. Their pulls on it cancel, unless it's off center.
pub fn star_between_two(offset: Str) -> List<Text> {
  ["1,1,0,0,0,-0.9,0", "1,-1,0,0,0,0.9,0", "1,{offset},0,0,0,0,0"]
}
