// The amounts that go into the accounts. Every valuation that's shown or saved, for one part or for
// the whole firm, is a Figures, so the rules on this type cover them all.
import json { Json }
import sql { Row }
import ./amounts { Euros }

// Each is a change in the reduction, so a negative one raises the value.
pub data Changes is Json, Row {
  usage: Euros = 0,
  scrapping: Euros = 0,
  aging: Euros = 0,
  recovery: Euros = 0,
}

pub type Figures {
  pub readonly cost: Euros = 0,
  pub readonly reduction: Euros = 0,
  pub readonly value: Euros = 0,
  pub readonly last_reduction: Euros = 0,
  pub readonly changes: Changes = Changes {},
}
  // Nothing is valued above its cost or below zero.
  claim 0 <= @value <= @cost and @value == @cost - @reduction

  // Last year's reduction plus the explained changes equals this year's.
  claim @last_reduction + @changes.usage + @changes.scrapping + @changes.aging + @changes.recovery
    == @reduction

pub Figures is Json
pub Figures is Row

pub fn Figures.zero() -> Figures { Figures {} }

pub fn Figures.new(
  cost: Euros,
  reduction: Euros,
  last_reduction: Euros,
  changes: Changes,
) -> Figures {
  proved require 0 <= reduction <= cost
  proved require last_reduction
      + changes.usage
      + changes.scrapping
      + changes.aging
      + changes.recovery
    == reduction

  Figures { cost, reduction, value: cost - reduction, last_reduction, changes }
}

pub fn Figures.plus(self, other: Figures) -> Figures {
  claim result.cost == @cost + other.cost and result.reduction == @reduction + other.reduction
  claim result.changes.usage == @changes.usage + other.changes.usage
    and result.changes.scrapping == @changes.scrapping + other.changes.scrapping
    and result.changes.aging == @changes.aging + other.changes.aging
    and result.changes.recovery == @changes.recovery + other.changes.recovery

  Figures(
    @cost + other.cost,
    @reduction + other.reduction,
    @last_reduction + other.last_reduction,
    Changes {
      usage: @changes.usage + other.changes.usage,
      scrapping: @changes.scrapping + other.changes.scrapping,
      aging: @changes.aging + other.changes.aging,
      recovery: @changes.recovery + other.changes.recovery,
    },
  )
}
