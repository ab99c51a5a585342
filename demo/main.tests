test "regulation ends the stutter, and sharing speeds up the renders by over half" {
  results = compare(workstation(is_protected: false), 10s)
  expect results.reports(:unregulated)[0].frames?.late == 180
  expect results.reports(each(:fixed, :sharing, :booking))[0].frames?.late == 0
  expect results.render_gain() > results.render_accesses(:fixed) / 2
}

test "protected playback leaves the renders nothing to borrow" {
  expect compare(workstation(is_protected: true), 10s).render_gain() == 0
}

test "on a full bus, sharing stutters, and booking speeds up the renders without a late frame" {
  results = compare(workstation(is_protected: false, render_budget: 83_333), 10s)
  expect results.reports(:sharing)[0].frames?.late == 120
  expect results.reports(:booking)[0].frames?.late == 0
  expect results.render_gain(:booking) == 457_800_000
}
