// The lemmas about distress reports in a queue, and about the order of lanes.
part of level

pub proof fn are_told_apart(ordinary: [Waiting], distress: [Waiting]) {
  require every item in ordinary { not item.report.is_distress }
  require every item in distress { item.report.is_distress }
  claim ordinary_in(ordinary) == ordinary and distress_in(ordinary).is_empty()
  claim distress_in(distress) == distress and ordinary_in(distress).is_empty()

  filter_all(distress, item => item.report.is_distress)
}

spec fn is_fair_cut(rest: [Waiting], queue: [Waiting]) -> Bool {
  (every item in rest { queue.has(item) })
    and (ordinary_in(rest).is_empty()
      or every item in queue { not item.report.is_distress or rest.has(item) })
}

proof fn cut_spares_distress(rest: [Waiting], queue: [Waiting]) {
  require is_cut_from(rest, queue)
  claim is_fair_cut(rest, queue)

  prove every item in rest { in_losing_order(rest).has(item) }
  prove every item in rest { in_losing_order(queue).has(item) }

  if not ordinary_in(rest).is_empty() {
    lost = in_losing_order(queue).size - in_losing_order(rest).size
    prove in_losing_order(queue)[lost] == ordinary_in(rest)[0]
    prove lost < ordinary_in(queue).size
    prove in_losing_order(rest) == ordinary_in(queue)[lost..] + distress_in(queue)
    prove every item in distress_in(queue) { in_losing_order(rest).has(item) }
  }
}

proof fn order_of_lanes_is_free(earlier: [Lane], later: [Lane]) {
  require are_tidy(earlier), is_permutation(later, earlier)
  claim are_tidy(later) and total_of(later) == total_of(earlier)
  claim every talker: DeviceId { queue_in(later, talker) == queue_in(earlier, talker) }

  prove every lane in later { earlier.has(lane) }
  prove every lane in earlier { later.has(lane) }
}

proof fn only_readings_are_inside(items: [Waiting], rule: Rule) {
  claim less_ordinary(items, item => rule.has(item.report.kind())) == outside(items, rule)

  if items.last() is some(last) {
    only_readings_are_inside(items[..items.size - 1], rule)
    group.has_only_readings(rule, last.report)
  }
}

proof fn ordinary_is_filtered(ordinary: [Waiting], is_dropped: fn(Waiting) -> Bool) {
  require every item in ordinary { not item.report.is_distress }
  claim less_ordinary(ordinary, is_dropped) == ordinary.filter(item => not is_dropped(item))
}

proof fn keeps_itself(items: [Waiting]) { claim are_kept_from(items, items) }

proof fn one_more_is_kept(first: [Waiting], earlier: [Waiting], left: Waiting, later: [Waiting]) {
  require are_kept_from(earlier, first), are_kept_from(later, earlier + [left])
  claim are_kept_from(later, first + [left])
}

// `gone` is the rival of `left`, or else `left` itself.
proof fn one_of_two_is_kept(
  earlier: [Waiting],
  left: Waiting,
  gone: Waiting,
  rest: [Waiting],
  kept: Waiting,
  later: [Waiting],
) {
  require gone == left or (earlier.has(gone) and is_replaced_by(gone, left))
  require kept.was(left) or kept.was(gone), kept.connection >= max(left.connection, gone.connection)
  require every item in rest { earlier.has(item) }
  require every item in earlier { item == gone or rest.has(item) }
  require every item: Waiting { later.has(item) == (item == kept or rest.has(item)) }
  claim are_kept_from(later, earlier + [left])

  prove later.has(kept) and (earlier + [left]).has(left) and (earlier + [left]).has(gone)
  prove every item in rest {
    item.was(item) and later.has(item) and (earlier + [left]).has(item)
  }
}

proof fn just_one_is_outdated(items: [Waiting], index: Int, source: DeviceId, fresh: Report) {
  require 0 <= index < items.size, has_nothing_stale(items)
  require up_to_date([items[index]], source, fresh).is_empty()
  claim up_to_date(items, source, fresh) == items[..index] + items[index + 1..]
}
