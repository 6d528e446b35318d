expect Mirror.all.size == 18

test "a supervisor answers for three mirrors, a head for six and the deputy for all" {
  expect Manager.all.map(manager => manager.mirrors().size) == [3, 3, 3, 3, 3, 3, 6, 6, 6, 18]
  expect Manager.walt.mirrors() == [:a4, :b4, :c4]
}

test "each wing has two bays" {
  expect Manager.ingrid.supervisors() == [:odile, :tomas]
  expect Manager.desmond.supervisors() == [:nkechi, :walt]
  expect Manager.pilar.supervisors() == [:suki, :rafiq]
}
