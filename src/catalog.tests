fn define(name: Str, pattern: Str) -> Definition {
  Definition { name, pattern, top_offset: 1, bottom_offset: 5 }
}

test "enzymes are found by their exact names" {
  catalog = Catalog.new([define("BosI", "GAATTC"), define("CamI", "GANTC")])
  selected = catalog.select(["CamI", "BosI"])
  expect selected.map(enzyme => enzyme.pattern.length()) == [5, 6]
  expect selected[0].top_offset == 1 and selected[0].bottom_offset == 5
  expect catalog.select(["BosI", "cami"]) fails UnknownEnzyme { name: "cami" }
}

test "an enzyme needs a name of its own" {
  expect Catalog.new([define("BosI", "GC"), define(each("", " "), "AT")]) fails :unnamed(1)
  expect Catalog.new([define("BosI", "GC"), define("BosI", "AT")]) fails :repeated_name("BosI")
}

test "a bad pattern is reported with its enzyme's name" {
  _ = Catalog.new([define("BosI", "GC"), define("CamI", "G^ATC")]) catch e {
    expect e == :bad_pattern("CamI", :unknown_letter(1))
    expect "{e}" == "CamI has a bad pattern: the letter at position 1 isn't a base or a wildcard"
    return
  }

  expect false
}

test "the first wrong definition is the one that's reported" {
  expect Catalog.new([define("BosI", ""), define("", "GC")]) fails :bad_pattern("BosI", :empty)
  expect Catalog.new([define("", "GC"), define("BosI", "")]) fails :unnamed(0)
}
