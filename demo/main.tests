test "regulation ends the stutter, and sharing speeds up the renders by over half" {
  results = compare(workstation(is_protected: false), 10s)
  expect results.reports(:unregulated)[0].frames?.late == 180
  expect results.reports(each(:fixed, :sharing))[0].frames?.late == 0
  expect results.render_gain() > results.render_accesses(:fixed) / 2
}

test "protected playback leaves the renders nothing to borrow" {
  expect compare(workstation(is_protected: true), 10s).render_gain() == 0
}
