// All of the desk's chains, grouped by underlying.

import ./adjustments { AdjustmentTable, TableError }
import ./chains { Chain }
import ./rows { Adjustment, is_doubtful }
import ./symbols { Root, Symbol, SymbolError, spelling }
import ./values { Prices, WorthError }

// A text that didn't parse.
pub data Reject { text: Text, reason: SymbolError }

// A chain that has no worth.
pub data UnvaluedChain { root: Root, reason: WorthError }

// A root's row and its whole chain change together, so a call and its put have one deliverable.
pub type Book {
  pub readonly adjustments: AdjustmentTable,
  pub readonly rejects: List<Reject>,           // in the order that they came
  by_underlying: Map<Root?, Map<Root, Chain>>,  // Unlisted roots are under none.
}
  claim is_filed_by(@adjustments, @by_underlying)

// Whether each chain has the terms and the underlying that the table gives its root, and no chain
// or group is empty.
spec fn is_filed_by(
  adjustments: AdjustmentTable,
  by_underlying: Map<Root?, Map<Root, Chain>>,
) -> Bool {
  every underlying, group in by_underlying {
    not group.is_empty() and every root, chain in group {
      chain.root == root
        and (any symbol: Symbol { chain.has(symbol) })
        and chain.terms == adjustments.terms(root)
        and adjustments.underlying(root) == underlying
    }
  }
}

pub fn Book.new(take adjustments: AdjustmentTable) -> Book {
  claim identical(result.adjustments, adjustments) and result.rejects.is_empty()
  claim every symbol: Symbol { not result.has(symbol) }

  Book { adjustments, rejects: [], by_underlying: Map() }
}

// Makes a book, and adds each of the texts.
pub fn Book.of(take adjustments: AdjustmentTable, texts: [Text]) -> Book {
  claim identical(result.adjustments, adjustments)
  claim every symbol: Symbol {
    result.has(symbol) == any text in texts { text.bytes == spelling(symbol) }
  }

  claim result.rejects == texts.flat_map(text => rejects_of(text))

  var book = Book.new(adjustments)
  for text in texts { book.add(text) }

  book
}

// Files a symbol in its root's chain, or in `rejects` if it doesn't parse. Adding a contract again
// changes nothing.
pub fn Book.add(edit self, text: Str) {
  claim identical(@adjustments, old @adjustments)
  claim every symbol: Symbol {
    @has(symbol) == (text.bytes == spelling(symbol) or (old self).has(symbol))
  }

  claim @rejects == old @rejects + rejects_of(text)

  symbol = Symbol.parse(text) catch reason {
    @rejects.push(Reject { text, reason })
    return
  }

  @file(symbol)
}

spec fn rejects_of(text: Str) -> [Reject] {
  if Symbol.parse(text) fails reason { [Reject { text, reason }] } else { [] }
}

fn Book.file(edit self, take symbol: Symbol) {
  claim identical(@adjustments, old @adjustments) and @rejects == old @rejects
  claim every other: Symbol { @has(other) == (other == symbol or (old self).has(other)) }

  edit group = @by_underlying.get_or_insert(@adjustments.underlying(symbol.root), Map())
  if not group.has(symbol.root) {
    group[symbol.root] = Chain.new(symbol.root, @adjustments.terms(symbol.root))
  }

  group[symbol.root].add(symbol)
}

// Puts a row in the book's table, in place of any that its root had, and moves the root's chain
// under the row's underlying. It fails, and changes nothing, if that would put a root under a
// sibling.
pub fn Book.set_row(edit self, row: Adjustment) fails TableError {
  claim succeeds == (old @adjustments).has_room_for(row)
  claim if fails reason { (old @adjustments).is_reason_to_refuse(row, reason) }
  claim if fails or (old @adjustments).terms(row.root) == :adjusted(row) {
    identical(self, old self)
  }

  claim if succeeds { @adjustments.terms(row.root) == :adjusted(row) }
  claim every root: Root {
    root == row.root or @adjustments.terms(root) == (old @adjustments).terms(root)
  }

  claim every symbol: Symbol { @has(symbol) == (old self).has(symbol) }
  claim @rejects == old @rejects

  if @adjustments.terms(row.root) == :adjusted(row) { return }

  old_underlying = @adjustments.underlying(row.root)
  @adjustments.set_row(row)

  // Without this step and those below, the search is so long that a user's own `stet prove` may
  // give up on it. test/user.py tries that.
  prove every root: Root {
    if root != row.root {
      @adjustments.terms(root) == (old @adjustments).terms(root)
        and @adjustments.underlying(root) == (old @adjustments).underlying(root)
    }
  }

  edit old_group = @by_underlying.get(old_underlying) else return
  var chain = old_group.swap_remove(row.root) else return
  if old_group.is_empty() { @by_underlying.swap_remove(old_underlying) }

  // With the root's chain taken out, all the others are filed as they should be.
  prove every _, others in @by_underlying { not others.has(row.root) }
  prove is_filed_by(@adjustments, @by_underlying)

  chain.set_terms(:adjusted(row))

  // It still has its contracts, so it can go back in.
  prove any symbol: Symbol { chain.has(symbol) }

  edit group = @by_underlying.get_or_insert(row.underlying, Map())
  group[row.root] = chain
}

pub fn Book.has(self, symbol: Symbol) -> Bool {
  @chain_of_root(symbol.root) is some(chain) and chain.has(symbol)
}

// Returns the chain of exactly this root. It's none if the root has no contracts, or if the text
// isn't spelled as a root.
pub fn Book.chain(self, root: Str) -> read Chain? {
  from self

  claim if result is some(chain) {
    chain.root == root and chain.terms == @adjustments.terms(chain.root)
  }

  @chain_of_root(try Root.of(root))
}

// Does the work of `chain`, which first has to check and copy its text. `has` already has a Root,
// so it calls this instead.
fn Book.chain_of_root(self, root: Root) -> read Chain? {
  from self

  group = try @by_underlying.get(@adjustments.underlying(root))
  group.get(root)
}

// Lists the underlyings that have a chain, by name.
pub fn Book.underlyings(self) -> List<Root> {
  claim every at in 1..result.size { result[at - 1] < result[at] }
  claim every root: Root {
    if @chain(root) is not none and @adjustments.underlying(root) is some(underlying) {
      result.has(underlying)
    }
  }

  claim every underlying in result {
    any symbol: Symbol {
      @has(symbol) and @adjustments.underlying(symbol.root) == underlying
    }
  } by {
    group_has_a_contract(self, underlying)
  }

  var underlyings = Set<Root>()
  for key, _ in @by_underlying {
    invariant every name: Root {
      underlyings.has(name) == (@by_underlying.has(name) and not _rest.has(name))
    }

    if key is some(underlying) { underlyings.add(underlying) }
  }

  underlyings.keys().sorted()
}

// Lists an underlying's chains, both standard and adjusted, by root. A text that isn't spelled as a
// root has none.
pub fn Book.chains_under(self, underlying: Str) -> List<read Chain> {
  from self

  claim if Root.of(underlying) is some(root) {
    lists_chains_under(self, root, result)
  } else {
    result.is_empty()
  }

  // Passing none on would find the unlisted chains.
  root = Root.of(underlying) else return []
  @chains_in_group(root)
}

// Lists the chains whose underlying is unknown because the table lacks their root, by root.
pub fn Book.unlisted_chains(self) -> List<read Chain> {
  claim lists_chains_under(self, none, result)

  @chains_in_group(none)
}

// Lists the rows that deliver shares, but none of their underlying's, by root. Such a row may have
// a slip in it. It's listed whether or not its root has contracts.
pub fn Book.doubtful_rows(self) -> List<Adjustment> {
  claim every at in 1..result.size { result[at - 1].root < result[at].root }
  claim every row: Adjustment {
    result.has(row) == (@adjustments.terms(row.root) == :adjusted(row) and is_doubtful(row))
  }

  @adjustments.doubtful_rows()
}

// Lists the chains that have no worth at these prices, by root, whatever their underlyings.
pub fn Book.unvalued_chains(self, prices: Prices) -> List<UnvaluedChain> {
  claim every at in 1..result.size { result[at - 1].root < result[at].root }
  claim every entry in result {
    @chain(entry.root) is not none
      and entry.reason == why_no_worth(@adjustments, entry.root, prices)
  }

  claim every root: Root {
    if @chain(root) is not none and why_no_worth(@adjustments, root, prices) is not none {
      any entry in result { entry.root == root }
    }
  }

  var unvalued = List<UnvaluedChain>()
  roots = @roots()
  for at, root in roots {
    invariant every entry in unvalued {
      roots[..at].has(entry.root) and entry.reason == why_no_worth(@adjustments, entry.root, prices)
    }

    // No root that lacks a worth has been passed over.
    invariant every done in roots[..at] {
      if why_no_worth(@adjustments, done, prices) is not none {
        any entry in unvalued { entry.root == done }
      }
    }

    _ = @adjustments.worth(root, prices) catch reason {
      unvalued.push(UnvaluedChain { root, reason })
    }
  }

  unvalued
}

spec fn why_no_worth(adjustments: AdjustmentTable, root: Root, prices: Prices) -> WorthError? {
  if adjustments.worth(root, prices) fails reason { reason } else { none }
}

// Lists the roots that have a chain, by name.
fn Book.roots(self) -> List<Root> {
  claim every at in 1..result.size { result[at - 1] < result[at] }
  claim every root: Root { result.has(root) == (@chain(root) is not none) }

  var roots = Set<Root>()
  for _, group in @by_underlying {
    invariant every root: Root {
      roots.has(root) == (@chain(root) is not none and not _rest.has(@adjustments.underlying(root)))
    }

    roots.extend(group.keys())
  }

  roots.keys().sorted()
}

// The list has the chain of each root that resolves to `underlying`, once, and no others.
pub spec fn lists_chains_under(book: Book, underlying: Root?, chains: [read Chain]) -> Bool {
  (every at in 1..chains.size { chains[at - 1].root < chains[at].root })
    and (every chain in chains {
      book.adjustments.underlying(chain.root) == underlying
        and book.chain(chain.root) is some(own)
        and identical(own, chain)
    })
    and every root: Root {
      if book.chain(root) is not none and book.adjustments.underlying(root) == underlying {
        any chain in chains { chain.root == root }
      }
    }
}

fn Book.chains_in_group(self, underlying: Root?) -> List<read Chain> {
  from self

  claim lists_chains_under(self, underlying, result)

  group = @by_underlying.get(underlying) else return []
  var chains = List<read Chain>()
  roots = group.keys().sorted()
  for at, root in roots {
    invariant chains.size == at
      and every done in 0..at { identical(chains[done], group[roots[done]]) }

    chains.push(group[root])
  }

  prove every at in 0..chains.size { chains[at].root == roots[at] }
  chains
}

// The rest of this file is only for the proofs.

proof fn group_has_a_contract(book: Book, underlying: Root) {
  require book.by_underlying.has(underlying)

  claim any symbol: Symbol {
    book.has(symbol) and book.adjustments.underlying(symbol.root) == underlying
  }
}
