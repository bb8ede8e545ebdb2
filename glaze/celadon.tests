// Tries the closest tile on a celadon of the example studio's materials, whose frit has to go.
import ./batch { Batch }
import ./glaze { assess }
import ./studio { Files, Studio }

// The recipe has 1 of an addition that no limit needs more of.
fn celadon_studio(addition: Str, silica: Int) -> Studio {
  Studio.read(Files {
    oxides: """
      oxide,molecular weight,flux
      Na2O,61.98,yes
      K2O,94.2,yes
      MgO,40.3,yes
      CaO,56.08,yes
      B2O3,69.62,no
      Al2O3,101.96,no
      Fe2O3,159.69,no
      SiO2,60.08,no
      ZrO2,123.22,no
      """,
    materials: """
      material,SiO2,Al2O3,B2O3,K2O,Na2O,CaO,MgO,Fe2O3,LOI,ZrO2
      Feldspar,68.5,17,,10,3,0.3,,0.1,0.3,
      Silica,100,,,,,,,,,
      Whiting,,,,,,56.1,,,43.9,
      Kaolin,45.7,37.4,,0.3,0.1,0.2,0.1,0.8,14.9,
      Boron Frit,46.5,,23.1,,10.3,20.1,,,,
      Red Iron,,,,,,,,95,5,
      Gum,,,,,,,,,100,
      Zircon,33,,,,,,,,,67
      """,
    recipes: """
      recipe,material,weight
      Celadon,{addition},1
      Celadon,Feldspar,32
      Celadon,Silica,{silica}
      Celadon,Whiting,16
      Celadon,Kaolin,{31 - silica}
      Celadon,Boron Frit,20
      """,
    limits: """
      firing,oxide,min,max
      Cone 10,K2O+Na2O,0.2,0.35
      Cone 10,CaO,,0.8
      Cone 10,Al2O3,0.37,0.55
      Cone 10,SiO2,3,4
      Cone 10,B2O3,,0
      """,
  })
}

test "a banned frit's weight doesn't flood an addition, in any order of rows" {
  set_time_limit(120s)
  addition = each("Red Iron", "Gum", "Zircon")
  studio = celadon_studio(addition, each(22, 26))
  listed = studio.all_recipes()[0]
  for order in 0..720 {
    var recipe = copy listed, rest = order
    for at in 1..6 {
      recipe.ingredients.swap(at, rest % (at + 1))
      rest /= at + 1
    }

    assessment =
      assess(studio.catalog, recipe, studio.all_firings()[0].limits, Batch { size: 100, step: 0.1 })
    tile = assessment.nearest_suggestion(recipe) else panic("it passes without its frit")
    for at, ingredient in recipe.ingredients {
      expect if ingredient.is_called("Boron Frit") {
        tile[at] == 0
      } else {
        tile[at] >= ingredient.weight
      }

      expect not ingredient.is_called(addition) or tile[at] <= 1.3
    }
  }
}
