// The lemmas about making room, dropping a group's reports and the order of lanes.
part of level

spec fn is_fair_cut(rest: [Waiting], queue: [Waiting]) -> Bool {
  (every item in rest { queue.has(item) })
    and (ordinary_in(rest).is_empty()
      or every item in queue { not item.report.is_distress or rest.has(item) })
}

proof fn cut_spares_distress(rest: [Waiting], queue: [Waiting]) {
  require is_cut_from(rest, queue)
  claim is_fair_cut(rest, queue)

  prove every item in rest { in_losing_order(rest).has(item) }
  prove every item in rest { in_losing_order(queue).has(item) }

  if not ordinary_in(rest).is_empty() {
    lost = in_losing_order(queue).size - in_losing_order(rest).size
    prove in_losing_order(queue)[lost] == ordinary_in(rest)[0]
    prove lost < ordinary_in(queue).size
    prove in_losing_order(rest) == ordinary_in(queue)[lost..] + distress_in(queue)
    prove every item in distress_in(queue) { in_losing_order(rest).has(item) }
  }
}

proof fn lanes_keep_order(lanes: [Lane], lane_id: LaneId) {
  require are_tidy(lanes)
  claim in_lane(lane_id, lanes.flat_map(lane => lane.items())) == queue_in(lanes, lane_id)

  if lanes.last() is some(last) {
    earlier = lanes[..lanes.size - 1]
    lanes_keep_order(earlier, lane_id)
    prove in_lane(lane_id, last.items()) == if last.id == lane_id { last.items() } else { [] }
  }
}

proof fn order_of_lanes_is_free(earlier: [Lane], later: [Lane]) {
  require are_tidy(earlier), is_permutation(later, earlier)
  claim are_tidy(later) and total_of(later) == total_of(earlier)
  claim every lane_id: LaneId { queue_in(later, lane_id) == queue_in(earlier, lane_id) }

  prove every lane in later { earlier.has(lane) }
  prove every lane in earlier { later.has(lane) }
}

proof fn only_readings_are_inside(items: [Waiting], rule: Rule) {
  claim less_ordinary(items, item => rule.has(item.report.kind())) == outside(items, rule)

  if items.last() is some(last) {
    only_readings_are_inside(items[..items.size - 1], rule)
    group.has_only_readings(rule, last.report)
  }
}
