// The rules that take more than one call to state, written with the package's public calls, and
// grouped by subject. A rule about a single call is a claim on its function, in src/.

// The same line in option_chain.stet doesn't reach this file, since the package doesn't import it.
must be proved

import time { Date }
import ./option_chain {
  Adjustment, AdjustmentTable, Book, Chain, PairCount, Prices, Root, Strike, Symbol, ValueTooLarge,
  WorthError,
}
import ./src/deliverables { Part, is_readable }
import ./src/symbols { spelling }
import ./src/table_csv { cells_in, has_cell }
import ./src/values { delivers, exact_total, first_unpriced }

// ---- Symbols ----

pub proof fn formatting_undoes_parsing(text: Str) {
  claim if Symbol.parse(text) returns symbol { symbol.text() == text }
}

pub proof fn parsing_undoes_formatting(symbol: Symbol) {
  claim Symbol.parse(symbol.text()) == symbol
}

// The round trips hold for whatever a Root allows, so this says what that is.
pub proof fn a_root_has_only_capitals_and_digits(root: Root) {
  claim root.size > 0 and 'A' <= root[0] <= 'Z'
  claim every byte in root.bytes { 'A' <= byte <= 'Z' or '0' <= byte <= '9' }
}

// ---- The table ----

pub proof fn roots_resolve_as_the_table_says(rows: [Adjustment]) {
  claim if AdjustmentTable.of(rows) returns adjustments {
    every row in rows { adjustments.underlying(row.root) == row.underlying }
  }
}

pub proof fn roots_resolve_as_the_csv_says(text: Str, line: Int, root: Root, underlying: Root) {
  require has_cell(cells_in(text), line, "root", root.bytes)
  require has_cell(cells_in(text), line, "underlying", underlying.bytes)

  claim if AdjustmentTable.from_csv(text) returns adjustments {
    adjustments.underlying(root) == underlying
  }
}

pub proof fn a_root_without_a_row_is_never_moved(rows: [Adjustment], root: Root) {
  require not rows.any(row => row.root == root)

  claim if AdjustmentTable.of(rows) returns adjustments {
    if root[root.size - 1].is_digit() {
      adjustments.underlying(root) is none
    } else {
      adjustments.underlying(root) == root
    }
  }
}

// A root never lands under one that the desk puts under another company, or one that ends in a
// digit.
pub proof fn no_root_resolves_to_a_sibling(rows: [Adjustment], root: Root) {
  claim if AdjustmentTable.of(rows) returns adjustments
      and adjustments.underlying(root) is some(underlying) {
    not rows.any(row => row.root == underlying and row.underlying != underlying)
      and not underlying[underlying.size - 1].is_digit()
  }
}

pub proof fn an_underlying_resolves_to_itself(adjustments: AdjustmentTable, root: Root) {
  claim if adjustments.underlying(root) is some(underlying) {
    adjustments.underlying(underlying) == underlying
  }
}

// ---- Where a contract is filed ----

pub proof fn every_contract_has_its_place(adjustments: AdjustmentTable, texts: [Text], text: Text) {
  require texts.has(text)

  spec book = Book.of(adjustments, texts)
  claim if Symbol.parse(text) returns symbol {
    book.chain(symbol.root) is some(chain)
      and chain.pair(symbol.expiry, symbol.strike) is some(pair)
      and (if symbol.side is :call { pair.call } else { pair.put }) == symbol
  }
}

pub proof fn no_contract_has_a_second_place(
  book: Book,
  root: Root,
  expiry: Date,
  strike: Strike,
  symbol: Symbol,
) {
  claim if book.chain(root) is some(chain)
      and chain.pair(expiry, strike) is some(pair)
      and (pair.call == symbol or pair.put == symbol) {
    root == symbol.root
      and expiry == symbol.expiry
      and strike == symbol.strike
      and pair.call != pair.put
  }
}

// Each chain, underlying and expiry is there because of a symbol that the book was given.
pub proof fn no_chain_is_extra(adjustments: AdjustmentTable, texts: [Text], root: Root) {
  claim if Book.of(adjustments, texts).chain(root) is not none {
    any symbol: Symbol { is_among(symbol, texts) and symbol.root == root }
  }
}

pub proof fn no_underlying_is_extra(adjustments: AdjustmentTable, texts: [Text]) {
  claim every underlying in Book.of(adjustments, texts).underlyings() {
    any symbol: Symbol {
      is_among(symbol, texts) and adjustments.underlying(symbol.root) == underlying
    }
  }
}

pub proof fn no_expiry_is_extra(adjustments: AdjustmentTable, texts: [Text], root: Root) {
  claim if Book.of(adjustments, texts).chain(root) is some(chain) {
    every expiry in chain.expiries() {
      any symbol: Symbol {
        is_among(symbol, texts) and symbol.root == root and symbol.expiry == expiry
      }
    }
  }
}

pub spec fn is_among(symbol: Symbol, texts: [Text]) -> Bool {
  any text in texts { text.bytes == spelling(symbol) }
}

// ---- A chain's deliverable ----

// A chain is adjusted just when its own root has a row, whatever its underlying's row says.
pub proof fn a_chain_has_its_own_deliverable(rows: [Adjustment], texts: [Text], root: Root) {
  claim if AdjustmentTable.of(rows) returns adjustments
      and Book.of(adjustments, texts).chain(root) is some(chain) {
    every row: Adjustment {
      (chain.terms == :adjusted(row)) == (rows.has(row) and row.root == root)
    }
  }
}

// Each side's terms are looked up afresh by its own root, and not taken from the chain.
pub proof fn a_pair_has_one_deliverable(book: Book, root: Root, expiry: Date) {
  claim if book.chain(root) is some(chain) {
    every pair in chain.pairs(expiry) {
      (if pair.call is some(call) { book.adjustments.terms(call.root) == chain.terms })
        and (if pair.put is some(put) { book.adjustments.terms(put.root) == chain.terms })
    }
  }
}

// ---- Finding a chain ----

// A trader finds a chain under one of the companies whose shares it delivers, or else the desk is
// shown its row.
pub proof fn no_chain_is_misfiled_in_silence(book: Book, root: Root, parts: [Part]) {
  require book.chain(root) is not none and delivers(root, book.adjustments.terms(root), parts)
  require any part in parts { part is :shares(_, _) }

  claim book.doubtful_rows().any(row => row.root == root) or any part in parts {
    part is :shares(_, name) and book.chains_under(name).any(chain => chain.root == root)
  }
}

// A program can look up whatever a person types, and is never shown a chain for another word.
// This is a plain function, since a proof function only speaks of calls that return, and so can't
// rule out a panic.
pub fn any_text_can_be_looked_up(book: Book, text: Str) -> (List<Root>, Root?) {
  claim never panics
  claim every root in result.0 {
    book.adjustments.underlying(root) is some(underlying) and underlying == text
  }

  claim if result.1 is some(root) { root == text }

  (book.chains_under(text).map(chain => chain.root), book.chain(text)?.root)
}

// ---- Giving a row ----
// These two are plain functions, since a claim can't make a call that edits its argument.

// A trader finds the root's chain under the row's underlying alone, with the row's deliverable.
pub fn a_chain_follows_its_new_row(edit book: Book, row: Adjustment) {
  claim (book.chain(row.root) is none) == ((old book).chain(row.root) is none)
  claim if succeeds and book.chain(row.root) is some(chain) {
    chain.terms == :adjusted(row)
      and book.underlyings().has(row.underlying)
      and not book.unlisted_chains().any(listed => listed.root == row.root)
  }

  claim if succeeds and book.chain(row.root) is not none {
    every underlying: Root {
      book.chains_under(underlying).any(listed => listed.root == row.root)
        == (underlying == row.underlying)
    }
  }

  book.set_row(row)
}

// Whether or not a row is taken, no other root is moved or revalued. Nor is one left under a
// sibling, since `an_underlying_resolves_to_itself` holds of every table.
pub fn a_row_harms_no_other_root(edit book: Book, row: Adjustment, root: Root) {
  require root != row.root

  claim identical(book.chain(root), (old book).chain(root))
  claim book.adjustments.underlying(root) == (old book).adjustments.underlying(root)

  book.set_row(row)
}

// ---- Worths ----

pub proof fn an_unknown_deliverable_has_no_worth(
  adjustments: AdjustmentTable,
  root: Root,
  prices: Prices,
) {
  claim (adjustments.worth(root, prices) fails :unlisted) == (adjustments.terms(root) is :unlisted)
  claim (adjustments.worth(root, prices) fails :unreadable_deliverable)
    == (adjustments.terms(root) is :adjusted(row)
      and not is_readable(row.deliverable, row.underlying))
}

pub proof fn a_known_deliverable_is_valued_exactly(
  adjustments: AdjustmentTable,
  root: Root,
  prices: Prices,
  parts: [Part],
) {
  require delivers(root, adjustments.terms(root), parts)

  claim if first_unpriced(parts, prices) is some(name) {
    (adjustments.worth(root, prices) fails reason) and reason == :missing_price(name)
  } else if exact_total(parts, prices) > Int.max_value() {
    adjustments.worth(root, prices) fails :worth_too_large
  } else {
    adjustments.worth(root, prices) == exact_total(parts, prices)
  }
}

// A trader is never shown a worth that leaves a part out, or that guesses at a price.
pub proof fn no_worth_is_partial(adjustments: AdjustmentTable, root: Root, prices: Prices) {
  claim if adjustments.worth(root, prices) returns worth {
    any parts: List<Part> {
      delivers(root, adjustments.terms(root), parts) and every part in parts {
        match part {
          :cash(amount) => amount <= worth
          :shares(count, name) => prices.get(name) is some(price) and count * price <= worth
        }
      }
    }
  }
}

pub proof fn a_chain_has_its_roots_worth(book: Book, root: Root, prices: Prices) {
  claim if book.chain(root) is some(chain) {
    (if book.adjustments.worth(root, prices) returns worth { chain.worth(prices) == worth })
      and (if book.adjustments.worth(root, prices) fails reason {
        (chain.worth(prices) fails own) and own == reason
      })
  }
}

// ---- Intrinsic values ----

pub proof fn an_intrinsic_value_is_exact(
  adjustments: AdjustmentTable,
  symbol: Symbol,
  prices: Prices,
) {
  claim if adjustments.worth(symbol.root, prices) returns worth {
    cost = 100 * symbol.strike
    gain = if symbol.side is :call { worth - cost } else { cost - worth }
    if gain > Int.max_value() {
      adjustments.intrinsic_value(symbol, prices) fails ValueTooLarge {}
    } else {
      adjustments.intrinsic_value(symbol, prices) == max(gain, 0)
    }
  }

  claim if adjustments.worth(symbol.root, prices) fails reason {
    (adjustments.intrinsic_value(symbol, prices) fails WorthError(given)) and given == reason
  }
}

// A trader is never shown a gain on both sides of a strike, or more than a contract could pay.
pub proof fn no_intrinsic_value_is_inflated(
  adjustments: AdjustmentTable,
  symbol: Symbol,
  prices: Prices,
) {
  claim if adjustments.intrinsic_value(Symbol { ..symbol, side: :call }, prices) returns call
      and adjustments.intrinsic_value(Symbol { ..symbol, side: :put }, prices) returns put {
    (call == 0 or put == 0)
      and call <= adjustments.worth(symbol.root, prices)
      and put <= 100 * symbol.strike
  }
}

// ---- Ladders ----

// A ladder never shows another chain's pair, or hides a strike between two that it shows.
pub proof fn a_ladder_has_no_gap(chain: Chain, expiry: Date, prices: Prices, count: PairCount) {
  claim if chain.ladder(expiry, prices, count) returns ladder {
    every pair in ladder { chain.pair(expiry, pair.strike) == pair }
  }

  claim if chain.ladder(expiry, prices, count) returns ladder {
    every at in 1..ladder.size {
      ladder[at - 1].strike < ladder[at].strike and every strike: Strike {
        if ladder[at - 1].strike < strike < ladder[at].strike { chain.pair(expiry, strike) is none }
      }
    }
  }
}

// Whichever strike the chain has, the ladder shows one that's at least as near the money.
pub proof fn a_ladder_never_misses_the_money(
  chain: Chain,
  expiry: Date,
  prices: Prices,
  count: PairCount,
  strike: Strike,
) {
  require chain.pair(expiry, strike) is not none

  claim if chain.worth(prices) returns worth {
    any pair in chain.ladder(expiry, prices, count) {
      (100 * pair.strike - worth).abs() <= (100 * strike - worth).abs()
    }
  }
}
