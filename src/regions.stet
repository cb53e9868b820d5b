// The parts of the skin that move as one, with still lines between them.
import ./grid { Grid }

// A grid never gives an exact zero, so less than 1% of a pattern's greatest motion counts as still.
pub fn is_moving(motion: F64) -> Bool { motion.abs() >= 0.01 }

pub type Motion = up | down | still

pub fn motion_of(value: F64) -> Motion {
  if not is_moving(value) { :still } else if value > 0.0 { :up } else { :down }
}

// Where still lines cross, the grid's error can leave a faint bridge between two regions. Sand lies
// across such a bridge, so it takes one with this much of the weaker region's motion to join them.
const min_bridge = 0.1

// Grows regions outward from their peaks, taking the nodes from the liveliest down.
pub fn count(grid: Grid, shape: [F64]) -> Int {
  liveliest_first = List
    .filled_by(shape.size, node => node)
    .filter(node => is_moving(shape[node]))
    .sorted_by(node => -shape[node].abs())

  // Each node that has been reached leads toward its region's peak, and a peak leads to itself.
  var leads_to: List<Int?> = List.filled(shape.size, none)
  for node in liveliest_first {
    leads_to[node] = node
    for arm in grid.nodes[node].arms {
      :node(next) = arm else continue
      if leads_to[next] is none or motion_of(shape[next]) != motion_of(shape[node]) { continue }

      var weaker = peak_of(edit leads_to, node), stronger = peak_of(edit leads_to, next)
      if shape[weaker].abs() > shape[stronger].abs() { swap(edit weaker, edit stronger) }
      if shape[node].abs() >= min_bridge * shape[weaker].abs() { leads_to[weaker] = stronger }
    }
  }

  liveliest_first.count(node => leads_to[node] == node)
}

// Follows the links to their end, and saves that as a shortcut.
fn peak_of(edit leads_to: [Int?], start: Int) -> Int {
  var peak = start
  while leads_to[peak] is some(next) and next != peak { peak = next }
  leads_to[start] = peak
  peak
}
