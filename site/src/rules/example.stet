// A made-up bank, for the first visit. Its supported features range from harmless to ruinous.
import ./assumptions { Assumptions, CountMonth, Updates }
import ./phones { Census, PhoneAge }
import ./plan { Plan, unrecorded }
import ./scenario { Scenario }
import ./version { Version, VersionNumber }

pub fn bank(today: CountMonth) -> Scenario {
  var assumptions = Assumptions { counted_in: today, limit: 5000 }
  assumptions.history[assumptions.month(-3)] = Updates { behind: 262_000, updated: 55_000 }
  assumptions.history[assumptions.month(-2)] = Updates { behind: 248_000, updated: 51_500 }
  assumptions.history[assumptions.month(-1)] = Updates { behind: 240_000, updated: 43_500 }

  plan = bank_plan() catch _ { panic("the example repeats a name or a version") }
  Scenario { plan, assumptions, is_example: true }
}

// It may have been loaded in an earlier month, or have had its note hidden.
pub fn is_untouched(board: Scenario) -> Bool {
  Scenario { ..board, is_example: true } == bank(board.assumptions.counted_in)
}

fn bank_plan() -> Plan {
  var plan = Plan()
  cheques = plan.add_feature("Cheque scanning v1")
  push = plan.add_feature("Old push gateway")
  sms = plan.add_feature("SMS login codes")
  cookies = plan.add_feature("Cookie sessions")
  payments = plan.add_feature("Payments API v1")
  xml = plan.add_feature("XML statements")
  tls = plan.add_feature("TLS 1.1")
  plan.move_feature(payments, :announced, unrecorded)
  plan.move_feature(xml, :announced, unrecorded)
  plan.move_feature(tls, :off, unrecorded)

  // Each release dropped a feature or two, and some dropped the oldest phones.
  uses = [cookies, sms, push, cheques, payments, xml, tls]
  for version in [
    release(3, 8, :older, uses[..7], [0, 40, 160, 310, 420, 380]),
    release(4, 2, :older, uses[..6], [600, 1900, 3100, 2800, 1700, 1150]),
    release(4, 9, :under_10, uses[..5], [5200, 9800, 9400, 6100, 2900, 0]),
    release(5, 1, :under_10, uses[..3], [8400, 12_600, 10_900, 7300, 3800, 0]),
    release(5, 6, :under_10, uses[..2], [9100, 14_200, 12_800, 8600, 7900, 0]),
    release(6, 3, :under_8, uses[..1], [24_500, 31_000, 22_400, 26_300, 0, 0]),
    release(7, 0, :under_6, [], [98_000, 84_500, 51_740, 0, 0, 0]),
  ] {
    plan.add_version(version)
  }

  plan
}

fn release(
  major: u32,
  minor: u32,
  oldest_phone: PhoneAge,
  uses: [Int],
  customers: Census,
) -> Version {
  Version { number: VersionNumber { major, minor }, oldest_phone, uses, customers }
}
