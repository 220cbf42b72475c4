// The term in which a layout that has been read is described.

part of layout_file

pub spec fn has_each_once(monitors: [u32]) -> Bool {
  every j in 0..monitors.size {
    every i in 0..j { monitors[i] != monitors[j] }
  }
}
