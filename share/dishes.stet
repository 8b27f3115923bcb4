// What tasters are told about the food in a pot.

pub type DishName = Text
  where not it.is_blank() and it.char_count() <= 50, "Enter a name of up to 50 characters."

pub type Ingredients = Text where it.char_count() <= 200, "Keep that to 200 characters."

pub table Heat | label: Str  | flames: Int {
  no_heat      | "No heat"   | 0
  mild         | "Mild"      | 1
  medium       | "Medium"    | 2
  hot          | "Hot"       | 3
  scorching    | "Scorching" | 4
}

pub table Diet | label: Str    | is_warning: Bool {
  vegetarian   | "Vegetarian"  | false
  vegan        | "Vegan"       | false
  gluten_free  | "Gluten-free" | false
  has_nuts     | "Has nuts"    | true
  has_dairy    | "Has dairy"   | true
  has_pork     | "Has pork"    | true
}

pub type Diets = List<Diet> where Set.of(it).size == it.size, "Choose each label only once."

pub data Dish {
  name: DishName,
  ingredients: Ingredients = "",
  heat: Heat = :medium,
  diets: Diets = [],
}
