// Steps for the proofs about trial boards, in moves.stet and remedies.stet. The code tries one
// board, and the team may end up with another, so these show that the two have the same totals.
import ../assumptions { CountMonth }
import ../phones { PhoneAge }
import ../plan { Plan, Stage }
import ../promises {
  able_at_count, able_to_update, affected, all_able_at_count, all_able_to_update, all_affected,
  all_exposed, all_once_exposed, exposed, has_announced, has_safe_offer, has_unsafe_offer, is_moved,
  is_released, newest_at_count_uses_retired, newest_uses_retired, once_exposed, out_at_count,
  uses_retired,
}
import ../version { Version }

// The two boards agree on all that a forecast rests on.
pub spec fn are_alike(a: Plan, b: Plan) -> Bool {
  all_affected(a) == all_affected(b)
    and all_able_to_update(a) == all_able_to_update(b)
    and all_able_at_count(a) == all_able_at_count(b)
    and all_exposed(a) == all_exposed(b)
    and all_once_exposed(a) == all_once_exposed(b)
    and newest_uses_retired(a) == newest_uses_retired(b)
    and newest_at_count_uses_retired(a) == newest_at_count_uses_retired(b)
    and has_announced(a) == has_announced(b)
}

// On each phone, this version is offered the same kind of update on both boards.
pub spec fn offers_agree(
  a: Plan,
  a_out: [Version],
  b: Plan,
  b_out: [Version],
  version: Version,
) -> Bool {
  every age: PhoneAge {
    has_safe_offer(a, a_out, version, age) == has_safe_offer(b, b_out, version, age)
      and has_unsafe_offer(a, a_out, version, age) == has_unsafe_offer(b, b_out, version, age)
  }
}

spec fn figures_agree(a: Plan, b: Plan, version: Version) -> Bool {
  affected(a, version) == affected(b, version)
    and able_to_update(a, version) == able_to_update(b, version)
    and able_at_count(a, version) == able_at_count(b, version)
    and exposed(a, version) == exposed(b, version)
    and once_exposed(a, version) == once_exposed(b, version)
}

proof fn same_offers_same_figures(a: Plan, b: Plan, version: Version) {
  require uses_retired(a, version) == uses_retired(b, version)
  require offers_agree(a, a.versions, b, b.versions, version)
  require offers_agree(a, out_at_count(a), b, out_at_count(b), version)
  claim figures_agree(a, b, version)
}

pub proof fn same_retirements_same_offers(a: Plan, b: Plan, out: [Version], version: Version) {
  require every target in out { uses_retired(a, target) == uses_retired(b, target) }
  claim offers_agree(a, out, b, out, version)
}

pub proof fn same_retirements_same_figures(a: Plan, b: Plan) {
  require a.versions == b.versions
  require every version in a.versions { uses_retired(a, version) == uses_retired(b, version) }
  claim every version in a.versions { able_to_update(a, version) == able_to_update(b, version) }
  claim all_affected(a) == all_affected(b) and all_able_to_update(a) == all_able_to_update(b)
  claim newest_uses_retired(a) == newest_uses_retired(b)
  claim all_able_at_count(a) == all_able_at_count(b)
  claim newest_at_count_uses_retired(a) == newest_at_count_uses_retired(b)
  claim all_exposed(a) == all_exposed(b) and all_once_exposed(a) == all_once_exposed(b)

  prove every version in a.versions { figures_agree(a, b, version) } by {
    same_retirements_same_offers(a, b, a.versions, version)
    same_retirements_same_offers(a, b, out_at_count(a), version)
    same_offers_same_figures(a, b, version)
  }
}

// It doesn't matter where in its column a card is dropped.
pub proof fn card_order_is_ignored(
  before: Plan,
  a: Plan,
  b: Plan,
  id: Int,
  stage: Stage,
  today: CountMonth?,
) {
  require is_moved(before, a, id, stage, today) and is_moved(before, b, id, stage, today)
  claim are_alike(a, b)

  same_retirements_same_figures(a, b)
}

// A release is what's offered on every phone that it runs on, and changes nothing for the others.
pub proof fn offers_after_release(
  before: Plan,
  after: Plan,
  oldest_phone: PhoneAge,
  version: Version,
) {
  require is_released(before, after, oldest_phone) and before.versions.has(version)
  claim every age: PhoneAge {
    has_safe_offer(after, after.versions, version, age)
      == (Int(age) <= Int(oldest_phone) or has_safe_offer(before, before.versions, version, age))
  }

  claim every age: PhoneAge {
    has_unsafe_offer(after, after.versions, version, age)
      == (Int(age) > Int(oldest_phone) and has_unsafe_offer(before, before.versions, version, age))
  }
}

// A release has no customers, so each total is that of the older versions.
pub proof fn figures_after_release(before: Plan, after: Plan, oldest_phone: PhoneAge) {
  require is_released(before, after, oldest_phone)
  claim all_affected(after) == before.versions.sum(it => affected(after, it))
  claim all_able_to_update(after) == before.versions.sum(it => able_to_update(after, it))
  claim all_able_at_count(after) == before.versions.sum(it => able_at_count(after, it))
  claim all_exposed(after) == before.versions.sum(it => exposed(after, it))
  claim all_once_exposed(after) == before.versions.sum(it => once_exposed(after, it))
  claim out_at_count(after) == out_at_count(before)
  claim not newest_uses_retired(after) and has_announced(after) == has_announced(before)
  claim newest_at_count_uses_retired(after) == newest_at_count_uses_retired(before)
}

// It doesn't matter what number a release is given, or which supported features it uses.
pub proof fn releases_are_alike(before: Plan, a: Plan, b: Plan, oldest_phone: PhoneAge) {
  require is_released(before, a, oldest_phone) and is_released(before, b, oldest_phone)
  claim are_alike(a, b)

  figures_after_release(before, a, oldest_phone)
  figures_after_release(before, b, oldest_phone)
  prove every version in before.versions { figures_agree(a, b, version) } by {
    offers_after_release(before, a, oldest_phone, version)
    offers_after_release(before, b, oldest_phone, version)
    same_retirements_same_offers(a, b, out_at_count(before), version)
    same_offers_same_figures(a, b, version)
  }
}
