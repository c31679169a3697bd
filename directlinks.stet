// Learns which columns of a numeric table are directly linked, by the order-independent PC
// algorithm.

pub module

import ./core/tables

pub type Column = tables.Column
pub type Table = tables.Table
pub type TableError = tables.TableError
