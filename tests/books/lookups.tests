// Looking up a word that a person typed.

import option_chain
import ../desk { roots_under, usual_book }

with option_chain

test "a word that isn't a root with contracts finds nothing, not even the unlisted chains" {
  book = usual_book()
  word: Text = each("acme", "BRK.B", " ACME", "", "ZZZ")
  expect book.chains_under(word).is_empty()
  expect book.chain(word) is none
}

test "a root finds its chains" {
  book = usual_book()
  expect roots_under(book, "ACME") == ["ACME", "ACME1"]
  expect book.chain("ACME3")?.root == "ACME3"
}
