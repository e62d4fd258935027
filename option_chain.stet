// Parses a desk's option symbols, and groups them into chains.

pub module

must be proved

import ./src/adjustments
import ./src/books
import ./src/chains
import ./src/strikes
import ./src/symbols

pub type Symbol = symbols.Symbol
pub type SymbolError = symbols.SymbolError
pub type Root = symbols.Root
pub type Side = symbols.Side
pub type Strike = strikes.Strike

pub type AdjustmentTable = adjustments.AdjustmentTable
pub type Adjustment = adjustments.Adjustment
pub type Deliverable = adjustments.Deliverable
pub type Terms = adjustments.Terms
pub type TableError = adjustments.TableError

pub type Book = books.Book
pub type Reject = books.Reject
pub type Chain = chains.Chain
pub type Pair = chains.Pair

// Formats a strike as a symbol does, so 42_500 is "42.500".
pub fn strike_text(strike: Strike) -> Text { strikes.strike_text(strike) }
