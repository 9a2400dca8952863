// Adjusts record weights by iterative proportional fitting, until several sets of category totals
// match.

pub module

import ./src/input

pub type GrandTotal = input.GrandTotal

pub type Record = input.Record
pub type Grouping = input.Grouping
pub type Refusal = input.Refusal
