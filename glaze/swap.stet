// A recipe with one material replaced by others, weight for weight. A rework starts from this.
pub module

import ./glaze { Ingredient, Recipe }
import ./names { name_key }

pub type BadSwap =
  | nothing_offered(material: Text)
  | replaces_itself(material: Text)
  | offered_twice(material: Text)
  | not_listed(material: Text, recipe: Text)
  | too_heavy(material: Text, recipe: Text)

BadSwap is Shown {
  fn text(self) -> Text {
    match self {
      :nothing_offered(material) => "nothing is offered in place of {material}"
      :replaces_itself(material) => "{material} can't replace itself"
      :offered_twice(material) => "{material} is offered twice"
      :not_listed(material, recipe) => "{recipe} doesn't list {material}"
      :too_heavy(material, recipe) => "the weight of {material} in {recipe} would be too large"
    }
  }
}

// Both recipes list each of their materials once.
pub type Swap {
  pub readonly original: Recipe,
  pub readonly replaced: Text,  // It's spelled as in the original.
  pub readonly recipe: Recipe,
}
  claim every ingredient in @recipe.ingredients {
    name_key(ingredient.material) != name_key(@replaced)
  }

// The first new material gets the old one's weight. Any that the recipe doesn't list come last.
pub fn Swap.new(original: Recipe, old_material: Str, new_materials: [Text]) -> Swap fails BadSwap {
  claim if succeeds { name_key(result.replaced) == name_key(old_material) }

  check_offer(old_material, new_materials)
  listed = merged(original.name, original.ingredients)
  replaced = listed.ingredient(old_material) else fail :not_listed(old_material, original.name)
  var offered = new_materials.map(material => Ingredient { material, weight: 0 })
  offered[0].weight = replaced.weight

  var recipe = merged(original.name, listed.ingredients + offered)
  recipe.ingredients.retain(ingredient => not ingredient.is_called(old_material))
  Swap { original: listed, replaced: replaced.material, recipe }
}

fn check_offer(old_material: Str, new_materials: [Text]) fails BadSwap {
  if new_materials.is_empty() { fail :nothing_offered(old_material) }
  var seen = Set<Text>()
  for material in new_materials {
    key = name_key(material)
    if key == name_key(old_material) { fail :replaces_itself(material) }
    if not seen.add(key) { fail :offered_twice(material) }
  }
}

// Adds up the weights of each material, where it's first listed.
fn merged(name: Str, ingredients: [Ingredient]) -> Recipe fails BadSwap {
  var totals = Map<Text, Ingredient>()
  for ingredient in ingredients {
    material = ingredient.material
    edit total = totals.get_or_insert(name_key(material), Ingredient { material, weight: 0 })
    total.weight = total.weight.checked_add(ingredient.weight) else fail :too_heavy(material, name)
  }

  Recipe { name, ingredients: totals.values() }
}
