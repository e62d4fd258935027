// The rules that take more than one call to state, written with the package's public names.

import ./option_chain { Symbol }

pub proof fn formatting_undoes_parsing(text: Str) {
  claim if Symbol.parse(text) returns symbol { symbol.text() == text }
}

pub proof fn parsing_undoes_formatting(symbol: Symbol) {
  claim Symbol.parse(symbol.text()) == symbol
}
