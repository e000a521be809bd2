// The lemmas about distress reports in a lane.
part of lane

pub proof fn are_told_apart(ordinary: [Waiting], distress: [Waiting]) {
  require every item in ordinary { not item.report.is_distress }
  require every item in distress { item.report.is_distress }
  claim ordinary_in(ordinary) == ordinary and distress_in(ordinary).is_empty()
  claim distress_in(distress) == distress and ordinary_in(distress).is_empty()

  filter_all(distress, item => item.report.is_distress)
}

proof fn ordinary_is_filtered(ordinary: [Waiting], is_dropped: fn(Waiting) -> Bool) {
  require every item in ordinary { not item.report.is_distress }
  claim less_ordinary(ordinary, is_dropped) == ordinary.filter(item => not is_dropped(item))
}
