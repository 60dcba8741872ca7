test "the map shows only the wires that are strung, and their next price" {
  var firm = Company.new()
  expect not picture(firm.network).contains(".")
  firm.carry_out(:wire(:ef, 2))
  lines = page(firm).lines().map(line => line.words().list().join(" "))
  expect lines.filter(line => line.contains(".")) == ["FOXLEY . . . . . . . . . ELMSTEAD"]
  expect lines.last() == "Foxley 0 ($100) 0 ($120) 0 ($80) 0 ($120) 2 ($60) - 1"
}
