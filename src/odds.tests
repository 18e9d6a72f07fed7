test "comfortable cheeks risk nothing" { expect possible_spill(Cheeks([:corn, :pea])) is none }

test "a spill's risk is the strain in six, and it drops the outermost morsels" {
  spill = possible_spill(Cheeks([:corn, :corn, :nut, :pea])) else panic("the strain is 2")
  expect spill.risk == 2.0 / 6.0
  expect spill.kept == Cheeks([:corn, :corn]) and spill.dropped == [:pea, :nut]
}
