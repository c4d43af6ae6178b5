part of performance

proof fn later_days_come_after(moment: F64, earlier: Day, later: Day) {
  require moment <= F64(earlier), earlier <= later
  claim moment <= F64(later) and portraits_before(earlier) <= portraits_before(later)
}
