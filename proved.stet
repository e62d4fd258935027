// The rules that take more than one call to state, written with the package's public names.

import ./option_chain { Adjustment, AdjustmentTable, Root, Symbol }

pub proof fn formatting_undoes_parsing(text: Str) {
  claim if Symbol.parse(text) returns symbol { symbol.text() == text }
}

pub proof fn parsing_undoes_formatting(symbol: Symbol) {
  claim Symbol.parse(symbol.text()) == symbol
}

pub proof fn roots_resolve_as_the_table_says(rows: [Adjustment]) {
  claim if AdjustmentTable.of(rows) returns adjustments {
    every row in rows { adjustments.underlying(row.root) == row.underlying }
  }
}

// A root never lands under one that the desk lists as adjusted, or one that ends in a digit.
pub proof fn no_root_resolves_to_a_sibling(rows: [Adjustment], root: Root) {
  claim if AdjustmentTable.of(rows) returns adjustments
      and adjustments.underlying(root) is some(underlying) {
    not rows.any(row => row.root == underlying) and not underlying[underlying.size - 1].is_digit()
  }
}
