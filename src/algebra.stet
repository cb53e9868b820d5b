// Arithmetic on vectors. A shape is a vector with each node's motion in it, and it's measured under
// the nodes' masses.
import math

pub fn length(vector: [F64]) -> F64 { math.dot(vector, vector).sqrt() }

pub fn add_multiple(edit sum: [F64], factor: F64, vector: [F64]) {
  require sum.size == vector.size

  for i in 0..sum.size { sum[i] += factor * vector[i] }
}

// The same shape, with 1 for its greatest motion.
pub fn scaled_to_peak(shape: [F64]) -> List<F64> {
  peak = shape.max_by(motion => motion.abs()) else panic("a grid has nodes")
  shape.map(motion => motion / peak)
}

// How much two shapes have of each other. It's zero if they're independent.
pub fn overlap(a: [F64], b: [F64], masses: [F64]) -> F64 {
  var total = 0.0
  for node, mass in masses { total += mass * a[node] * b[node] }
  total
}

// Scales a shape so that its overlap with itself is 1.
pub fn normalize(edit shape: [F64], masses: [F64]) {
  size = overlap(shape, shape, masses).sqrt()
  for edit motion in shape { motion /= size }
}

// Takes out of a shape what it has of `unit`, which has been normalized.
pub fn remove_overlap(unit: [F64], edit shape: [F64], masses: [F64]) {
  add_multiple(edit shape, -overlap(unit, shape, masses), unit)
}

// Goes through the shapes in this order, and takes out of each what it has of the earlier ones.
pub fn make_independent(edit shapes: [List<F64>], order: [Int], masses: [F64]) {
  for done, index in order {
    for earlier in order[..done] {
      shapes.edit_two(earlier, index, (edit unit, edit shape) => {
        remove_overlap(unit, edit shape, masses)
      })
    }

    normalize(edit shapes[index], masses)
  }
}
