fn key_of(named: [(Meaning, Str)]) -> Key {
  Key.new(named.map(((meaning, symbols)) => Naming { meaning, symbols: copy symbols.bytes }))
}

test "the options can be repeated, and come in any order" {
  key = key_of([(:wall, "#+"), (:door, "S")])
  expect key_of([(:wall, "+"), (:door, "SS"), (:wall, "#+")]) == key
  expect key_of([(:wall, "#"), (:door, "S")]) != key
}

test "naming a symbol for the meaning that it always has changes nothing" {
  expect key_of([(:wall, "-|"), (:floor, "."), (:blank, " ")]) == Key.empty()
}

test "a symbol can't have two meanings, but a capital isn't its small letter" {
  (first, second) = (each(Meaning.all), each(Meaning.all))
  _ = key_of([(first, "#x"), (second, "SX")])
  if first != second {
    expect key_of([(first, "#X"), (second, "SX")]) fails KeyRefusal.two_meanings('X', first, second)
  }
}

test "a value can't be empty" {
  meaning = each(Meaning.all)
  expect key_of([(meaning, "#"), (meaning, "")]) fails KeyRefusal.no_symbols(meaning)
}

test "which bytes each option can name" {
  (meaning, fixed) =
    each((Meaning.wall, "-|"), (:door, ""), (:floor, "."), (:blank, " "), (:thing, ""))

  for byte in 0..256 {
    symbol = u8(byte)
    is_allowed = {
      _ = Key.new([Naming { meaning, symbols: [symbol] }])
      true
    } catch _ {
      false
    }

    expect is_allowed
      == (fixed.bytes.has(symbol) or (32 <= byte <= 126 and not ";-|. ".bytes.has(symbol)))
  }
}

fn retyped(key: Key, text: [u8]) -> List<u8> {
  var buffer = List<u8>()
  key.retype(text, edit buffer)
  copy buffer[..text.size]
}

test "only the named symbols are retyped, wherever they are in a block" {
  key = key_of([(:wall, "!|+"), (:door, "?S"), (:floor, "@"), (:blank, "~ "), (:thing, "#/")])
  all = List.filled_by(256, byte => u8(byte)).repeat(2)[each(0, 1, 63, 500, 512)..]
  expect retyped(key, all) == all.map(byte => match byte {
    '!' | '+' => '-'
    '?' | 'S' => '/'
    '@' => '.'
    '~' => '#'
    '#' | '/' => '@'
    else => byte
  })
}
