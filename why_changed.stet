// Explains why an amount changed, by dividing the difference among the changed facts and edited
// rules.

pub module

import ./rules

pub type Value = rules.Value
pub type Check = rules.Check
pub type Condition = rules.Condition
pub type Formula = rules.Formula
pub type Row = rules.Row
pub type Section = rules.Section
pub type Version = rules.Version
pub type Flaw = rules.Flaw
pub type NoAmount = rules.NoAmount
