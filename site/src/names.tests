const alphabet: Name = "abcdefghijklmnopqrstuvwx"

test "a typed name loses its outer spaces, and has 1 to 24 characters" {
  expect from_typed("  Fern falls ", ["Mill race"]) == "Fern falls"
  expect from_typed("\u{a0}x\t", []) == "x" and from_typed(" {alphabet} ", []) == alphabet
  expect from_typed(each("", "   "), []) fails Refusal.blank
  expect from_typed("{alphabet}y", []) fails Refusal.too_long
}

test "a character is what a reader sees as one" {
  one = each("é", "e\u{301}", "庭", "🇯🇵")
  expect from_typed(one.repeat(24), []) == one.repeat(24)
  expect from_typed(one.repeat(25), []) fails Refusal.too_long
  expect for_copy(one.repeat(24), [one.repeat(24)]) == "{one.repeat(22)} 2"
}

test "another garden's name is refused in any letter case" {
  others: List<Name> = ["Mill race", "Étang", "Straße"]
  expect from_typed(each("MILL RACE", " mill race", "éTANG", "STRASSE"), others) fails Refusal.taken
  expect from_typed("Etang", others) == "Etang"
}

test "a copy takes the lowest number that's free" {
  expect for_copy("Cascade", ["Cascade 2"]) == "Cascade"
  expect for_copy("Cascade", ["CASCADE", "cascade 2"]) == "Cascade 3"
  expect for_copy("Cascade", ["Cascade", "Cascade 3"]) == "Cascade 2"
  expect for_copy("Cascade 2", ["Cascade", "Cascade 2"]) == "Cascade 2 2"
}

test "a long name is cut short to fit its number" {
  var others: List<Name> = [alphabet]
  for _ in 2..=10 { others.push(for_copy(alphabet, others)) }
  expect others[1] == "abcdefghijklmnopqrstuv 2" and others[9] == "abcdefghijklmnopqrstu 10"
  expect for_copy("abcdefghijklmnopqrstu wx", ["abcdefghijklmnopqrstu wx"])
    == "abcdefghijklmnopqrstu 2"
}

test "any name can be copied, to one that could have been typed" (source: Name) {
  name = for_copy(source, [source])
  expect from_typed(name, [source]) == unicode.trim(name)
}
