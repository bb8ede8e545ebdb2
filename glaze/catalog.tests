fn silica(percent: Percent) -> Analysis {
  Analysis { contents: [Content { oxide: "SiO2", percent }] }
}

test "names match whatever their case" {
  var catalog = Catalog()
  catalog.add_oxide(Oxide { name: "SiO2", molecular_weight: 60.08, is_flux: false })
  catalog.add_material("Silica", silica(100))
  expect catalog.oxide("sio2")?.name == "SiO2"
  expect catalog.analysis(" SILICA ") == silica(100)
  expect catalog.analysis("Flint") is none
}

test "a name can't be listed twice" {
  var catalog = Catalog()
  catalog.add_material("Silica", silica(100))
  expect catalog.add_material("silica", silica(98)) fails Duplicate { name: "silica" }
  expect catalog.analysis("Silica") == silica(100)

  lime = Oxide { name: "CaO", molecular_weight: 56.08, is_flux: true }
  catalog.add_oxide(lime)
  expect catalog.add_oxide(lime) fails Duplicate { name: "CaO" }
}

test "a blank analysis counts as none, unless the material burns away entirely" {
  var catalog = Catalog()
  catalog.add_material("Empty", Analysis { contents: [] })
  catalog.add_material("Zeros", silica(0))
  catalog.add_material("Ash", Analysis { contents: [], loss_on_ignition: 30 })
  catalog.add_material("Gum", Analysis { contents: [], loss_on_ignition: 100 })
  expect catalog.analysis(each("Empty", "Zeros", "Ash")) is none
  expect catalog.analysis("Gum") is not none
}
