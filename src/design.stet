// A farm, with its plan and its shopping list.
import ./bill { Total }
import ./farm { Farm }
import ./plan { Plan }
import ./report
import ./shopping { Shopping }

// The plan and the list are worked out once for each change, and not for each key.
pub type Design {
  pub readonly farm: Farm,
  pub readonly plan: Plan,
  pub readonly shopping: Shopping,
}
  // What's shown is never left over from another farm.
  claim identical(@plan, Plan.of(@farm)) and @shopping == Shopping.of(@farm, @plan)

pub fn Design.of(take farm: Farm) -> Design {
  claim identical(result.farm, old farm)

  plan = Plan.of(farm)
  Design { shopping: Shopping.of(farm, plan), farm, plan }
}

pub fn Design.total(self) -> Total { Total.of(@farm, @shopping) }

pub fn Design.report(self) -> List<Text> { report.full(@farm, @plan, @shopping) }
