test "a sequence is read in either case" {
  dna = Dna.new("ACGTacgt", :circular)
  expect dna.bases == [:a, :c, :g, :t, :a, :c, :g, :t]
  expect dna.length() == 8 and dna.topology == :circular
}

test "an empty sequence is refused" { expect Dna.new("", each(Topology.all)) fails :empty }

test "the first letter that isn't a base is reported" {
  stranger = each("N", "U", " ", "\n", "-", "é")
  expect Dna.new("AC{stranger}G?", :linear) fails :not_a_base(2)
}

test "A pairs with T, and C with G" {
  expect Dna.new("ACGT", :linear).bases.map(base => base.complement()) == [:t, :g, :c, :a]
}
