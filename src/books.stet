// All of the desk's chains, grouped by underlying.

import ./adjustments { AdjustmentTable }
import ./chains { Chain }
import ./symbols { Root, Symbol, SymbolError, spelling }

// A text that didn't parse.
pub data Reject { text: Text, reason: SymbolError }

// A book keeps one table for life, so a root can't change its deliverable between a call and a put.
pub type Book {
  pub readonly adjustments: AdjustmentTable,
  pub readonly rejects: List<Reject>,           // in the order that they came
  by_underlying: Map<Root?, Map<Root, Chain>>,  // Unlisted roots are under none.
}
  claim every underlying, group in @by_underlying {
    every root, chain in group {
      chain.root == root
        and chain.terms == @adjustments.terms(root)
        and @adjustments.underlying(root) == underlying
    }
  }

pub fn Book.new(take adjustments: AdjustmentTable) -> Book {
  claim identical(result.adjustments, adjustments) and result.rejects.is_empty()
  claim every symbol: Symbol { not result.has(symbol) }

  Book { adjustments, rejects: [], by_underlying: Map() }
}

// Makes a book, and adds each of the texts.
pub fn Book.of(take adjustments: AdjustmentTable, texts: [Text]) -> Book {
  claim identical(result.adjustments, adjustments)
  claim every symbol: Symbol {
    result.has(symbol) == any text in texts { text.bytes == spelling(symbol) }
  }

  claim result.rejects == texts.flat_map(text => rejects_of(text))

  var book = Book.new(adjustments)
  for at, text in texts {
    invariant identical(book.adjustments, old adjustments)
    invariant every symbol: Symbol {
      book.has(symbol) == any done in texts[..at] { done.bytes == spelling(symbol) }
    }

    invariant book.rejects == texts[..at].flat_map(done => rejects_of(done))

    book.add(text)
  }

  book
}

// Files a symbol in its root's chain, or in `rejects` if it doesn't parse. Adding a contract again
// changes nothing.
pub fn Book.add(edit self, text: Str) {
  claim identical(@adjustments, old @adjustments)
  claim every symbol: Symbol {
    @has(symbol) == (text.bytes == spelling(symbol) or (old self).has(symbol))
  }

  claim @rejects == old @rejects + rejects_of(text)

  symbol = Symbol.parse(text) catch reason {
    @rejects.push(Reject { text, reason })
    return
  }

  @file(symbol)
}

spec fn rejects_of(text: Str) -> [Reject] {
  if Symbol.parse(text) fails reason { [Reject { text, reason }] } else { [] }
}

fn Book.file(edit self, take symbol: Symbol) {
  claim identical(@adjustments, old @adjustments) and @rejects == old @rejects
  claim every other: Symbol { @has(other) == (other == symbol or (old self).has(other)) }

  edit group = @by_underlying.get_or_insert(@adjustments.underlying(symbol.root), Map())
  if not group.has(symbol.root) {
    group[symbol.root] = Chain.new(symbol.root, @adjustments.terms(symbol.root))
  }

  group[symbol.root].add(symbol)
}

pub fn Book.has(self, symbol: Symbol) -> Bool {
  @chain(symbol.root) is some(chain) and chain.has(symbol)
}

// Returns the chain of exactly this root, or none if it has no contracts.
pub fn Book.chain(self, root: Root) -> read Chain? {
  claim if result is some(chain) {
    chain.root == root and chain.terms == @adjustments.terms(root)
  }

  group = try @by_underlying.get(@adjustments.underlying(root))
  group.get(root)
}
