// The lemmas that show that merging lanes loses only stale readings.
part of level

proof fn keeps_itself(items: [Waiting]) { claim are_kept_from(items, items) }

proof fn one_more_is_kept(first: [Waiting], earlier: [Waiting], left: Waiting, later: [Waiting]) {
  require are_kept_from(earlier, first), are_kept_from(later, earlier + [left])
  claim are_kept_from(later, first + [left])
}

// `gone` is the rival of `left`, or else `left` itself.
proof fn one_of_two_is_kept(
  earlier: [Waiting],
  left: Waiting,
  gone: Waiting,
  rest: [Waiting],
  kept: Waiting,
  later: [Waiting],
) {
  require gone == left or (earlier.has(gone) and is_replaced_by(gone, left))
  require is_same_report(kept, left) or is_same_report(kept, gone),
    not left.sender.is_later_than(kept.sender),
    not gone.sender.is_later_than(kept.sender)
  require every item in rest { earlier.has(item) }
  require every item in earlier { item == gone or rest.has(item) }
  require every item: Waiting { later.has(item) == (item == kept or rest.has(item)) }
  claim are_kept_from(later, earlier + [left])

  prove later.has(kept) and (earlier + [left]).has(left) and (earlier + [left]).has(gone)
  prove every item in rest {
    is_same_report(item, item) and later.has(item) and (earlier + [left]).has(item)
  }
}

proof fn just_one_is_outdated(items: [Waiting], index: Int, sender: Sender, fresh: Report) {
  require 0 <= index < items.size, has_nothing_stale(items)
  require up_to_date([items[index]], sender, fresh).is_empty()
  claim up_to_date(items, sender, fresh) == items[..index] + items[index + 1..]
}

proof fn none_is_outdated(items: [Waiting], index: Int, sender: Sender, fresh: Report) {
  require 0 <= index < items.size, has_nothing_stale(items)
  require items[index].report.subject == fresh.subject, items[index].sender.is_later_than(sender)
  claim up_to_date(items, sender, fresh) == items
}
