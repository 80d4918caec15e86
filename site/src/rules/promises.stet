// README.md's rules, as definitions. None of this runs. The claims in the other files compare their
// code with it, so it mustn't call that code.
//
// Each part has one subject, and these files have the claims about it:
// - counting: app_store.stet, impact.stet and moves.stet
// - forecast: assumptions.stet, timeline.stet and forecast.stet
// - schedule: timeline.stet, schedule.stet and remedies.stet
// - mailings: mailing.stet
// - edits: plan.stet and scenario.stet
//
// The folder lemmas/ has only the steps of those claims' proofs, and adds no rule.
import time { YearMonth }
import ./assumptions { Assumptions, CountMonth, Updates }
import ./phones { PhoneAge }
import ./plan { Feature, Plan, Stage }
import ./timeline { Group, Slot }
import ./version { Version }

part promises/counting, promises/forecast, promises/schedule, promises/mailings, promises/edits
