// The stars that several tests use, as rows of mass,x,y,z,vx,vy,vz.

// A lone star's errors can be worked out by hand. This one's speed is 3/16, which is 0 with one
// fractional bit, 1/4 with two, and exact with four.
pub const lone_star: List<Text> = ["1,0,0,0,0.1875,0,0"]

// Two stars orbit a third. Their pulls on it cancel, unless it's off center.
pub fn star_between_two(offset: Str) -> List<Text> {
  ["1,1,0,0,0,-0.9,0", "1,-1,0,0,0,0.9,0", "1,{offset},0,0,0,0,0"]
}

// These two circle each other, and are stable.
pub const binary: List<Text> = ["3,-0.25,0,0,0,-0.5,0", "1,0.75,0,0,0,1.5,0"]

// Three equal stars that circle in a triangle are unstable.
pub const triangle: List<Text> = [
  "1,1,0,0,0,0.76,0", "1,-0.5,0.866,0,-0.658,-0.38,0", "1,-0.5,-0.866,0,0.658,-0.38,0",
]

// Masses of 3, 4 and 5 fall from the corners of a triangle with those sides, and are chaotic.
pub const pythagorean: List<Text> = ["3,1,3,0,0,0,0", "4,-2,-1,0,0,0,0", "5,1,-1,0,0,0,0"]
