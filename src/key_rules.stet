// What the claims mean by a key. As with src/rules.stet, none of this is compiled, and it calls
// none of the program's code.
import ./key { Key, Meaning, Naming }

pub spec fn is_named(namings: [Naming], symbol: u8, meaning: Meaning) -> Bool {
  any naming in namings { naming.meaning == meaning and naming.symbols.has(symbol) }
}

pub spec fn may_name(symbol: u8, meaning: Meaning) -> Bool {
  match symbol {
    ';' => false
    '-' | '|' => meaning == :wall
    '.' => meaning == :floor
    ' ' => meaning == :blank
    else => ' ' <= symbol <= '~'
  }
}

// The symbol has at most one meaning, which is one that it may have.
pub spec fn is_allowed(namings: [Naming], symbol: u8) -> Bool {
  every meaning: Meaning, other: Meaning {
    if is_named(namings, symbol, meaning) {
      may_name(symbol, meaning) and (other == meaning or not is_named(namings, symbol, other))
    }
  }
}

pub spec fn are_allowed(namings: [Naming]) -> Bool {
  (every naming in namings { naming.symbols.size > 0 })
    and every symbol: u8 { is_allowed(namings, symbol) }
}

// How a symbol that has been given this meaning would usually be typed.
pub spec fn usual_for(symbol: u8, meaning: Meaning) -> u8 {
  match meaning {
    :wall => if symbol == '|' { '|' } else { '-' }
    :door => '/'
    :floor => '.'
    :blank => if symbol == ' ' { ' ' } else { '#' }
    :thing => '@'
  }
}

pub spec fn may_retype(symbol: u8, usual: u8) -> Bool {
  usual == symbol
    or (' ' < symbol <= '~'
      and symbol is not ';' | '-' | '|' | '.'
      and usual is '-' | '/' | '.' | '#' | '@')
}

// What a byte is retyped as.
pub spec fn usual(key: Key, byte: u8) -> u8 {
  claim may_retype(byte, result)

  if byte < 0x80 { key.usual[Int(byte)] } else { byte }
}

// A named symbol has its new meaning, and any other keeps its own.
pub spec fn is_usual_for(namings: [Naming], symbol: u8, retyped: u8) -> Bool {
  (retyped == symbol or any meaning: Meaning { is_named(namings, symbol, meaning) })
    and every meaning: Meaning {
      if is_named(namings, symbol, meaning) { retyped == usual_for(symbol, meaning) }
    }
}

pub spec fn is_key_for(namings: [Naming], key: Key) -> Bool {
  every byte: u8 { is_usual_for(namings, byte, usual(key, byte)) }
}

// The text in the usual symbols.
pub spec fn retyped(text: [u8], key: Key) -> [u8] {
  opaque

  claim result.size == text.size
  claim every at in 0..text.size { result[at] == usual(key, text[at]) }

  text.map(byte => usual(key, byte))
}
