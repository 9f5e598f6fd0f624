// The plants and orders that main.tests gives the command, as the text of their files.
import ./samples { dedicated_json, edited, order_json }

// examples/dedicated.json without its `never` lists, and with a `hand_max_kg` of 5 in place of 7.
pub fn open_plant() -> Text {
  edited(dedicated_json, `"hand_max_kg": 7`, `"hand_max_kg": 5`).replace(`, "never": [40]`, "")
}

// An example plant with a coarser hand step than its own 0.1 g.
pub fn with_hand_step(plant: [u8], step_g: Str) -> Text {
  edited(plant, `"hand_step_g": 0.1`, `"hand_step_g": ` + step_g)
}

pub fn one_scale_plant(bowl_kg: Str, step_g: Str, min_kg: Str, max_kg: Str) -> Text {
  """
    \{"bowl_kg": {bowl_kg}, "hand_step_g": 0.1, "scales": [
      \{"number": 1, "name": "big", "step_g": {step_g}, "min_kg": {min_kg}, "max_kg": {max_kg}}]}
    """
}

pub const no_scales_json = """
  \{"bowl_kg": 40, "hand_step_g": 0.1, "hand_max_kg": null, "bowl_min_kg": null, "scales": []}
  """

// Its water meter is so small that the cards, and not the bowl, decide the number of batches.
pub const small_meter_json = """
  \{"bowl_kg": 160, "hand_step_g": 0.1, "bowl_min_kg": 81, "scales": [
    \{"number": 1, "name": "silo", "step_g": 100, "min_kg": 10, "max_kg": 80, "only": [1, 2]},
    \{"number": 4, "name": "water meter", "step_g": 50, "min_kg": 1, "max_kg": 3, "only": [10]},
    \{"number": 6, "name": "old silo", "step_g": 100, "min_kg": 10, "max_kg": 200, "only": []},
    \{"number": 2, "name": "mid", "step_g": 20, "min_kg": 1, "max_kg": 60},
    \{"number": 3, "name": "micro", "step_g": 1, "min_kg": 0.05, "max_kg": 3}]}
  """

// The sample order with a `have_kg`, and with these ingredients after its own.
pub fn country_order(have_kg: Str, extras: [Text] = []) -> Text {
  order = edited(order_json, `"levain"`, `"levain", "have_kg": ` + have_kg)
  edited(order, "0.004}", "0.004}" + extras.map(extra => ", {extra}").join(""))
}

// Ingredients that crowd a card: 1 percent of one for each of the letters.
pub fn fillers(letters: Str) -> List<Text> {
  var ingredients = List<Text>()
  for at, letter in letters.char_list() {
    ingredients.push("\{\"code\": {50 + at}, \"name\": \"{letter}\", \"percent\": 1}")
  }

  ingredients
}

// An ingredient that the recipe has only in the starter.
pub fn all_in_starter(code: Int, name: Str, percent: Str) -> Text {
  "\{\"code\": {code}, \"name\": \"{name}\", \"percent\": {percent}, \"in_starter\": {percent}}"
}

// An order whose starter has only flour and water, and a `have_kg`.
pub fn tub_order(dough_kg: Str, have_kg: Str, name: Str = "levain") -> Text {
  """
    \{"product": "WHITE", "dough_kg": {dough_kg},
      "starter": \{"code": 90, "name": "{name}", "have_kg": {have_kg}}, "ingredients": [
      \{"code": 1, "name": "white flour", "flour": true, "percent": 100, "in_starter": 15},
      \{"code": 10, "name": "water", "percent": 70, "in_starter": 12},
      \{"code": 20, "name": "salt", "percent": 2}]}
    """
}

pub const sesame_json = """
  \{"product": "SESAME", "dough_kg": 297.5, "ingredients": [
    \{"code": 1, "name": "white flour", "flour": true, "percent": 100},
    \{"code": 10, "name": "water", "percent": 60},
    \{"code": 20, "name": "salt", "percent": 2},
    \{"code": 40, "name": "sesame", "percent": 8}]}
  """

pub const white_json = """
  \{"product": "WHITE", "dough_kg": 324, "ingredients": [
    \{"code": 1, "name": "white flour", "flour": true, "percent": 100},
    \{"code": 10, "name": "water", "percent": 60},
    \{"code": 20, "name": "salt", "percent": 2}]}
  """

pub const poolish_json = """
  \{"product": "POOLISH", "dough_kg": 450,
    "starter": \{"code": 90, "name": "poolish", "have_kg": 25}, "ingredients": [
    \{"code": 1, "name": "flour", "flour": true, "percent": 100, "in_starter": 10},
    \{"code": 10, "name": "water", "percent": 70, "in_starter": 10},
    \{"code": 31, "name": "yeast", "percent": 0.002, "in_starter": 0.002}]}
  """

pub const edge_json = """
  \{"product": "EDGE", "dough_kg": 170.001,
    "starter": \{"code": 90, "name": "levain"}, "ingredients": [
    \{"code": 1, "name": "flour", "flour": true, "percent": 100, "in_starter": 0.8},
    \{"code": 10, "name": "water", "percent": 66, "in_starter": 0.8},
    \{"code": 20, "name": "salt", "percent": 2},
    \{"code": 21, "name": "sugar", "percent": 2.001}]}
  """

pub const hand_json = """
  \{"product": "HAND-1", "dough_kg": 17.2,
    "starter": \{"code": 90, "name": "levain", "have_kg": null}, "ingredients": [
    \{"code": 1, "name": "flour", "flour": true, "percent": 100, "in_starter": 10},
    \{"code": 10, "name": "water", "percent": 70, "in_starter": 10},
    \{"code": 20, "name": "salt", "percent": 2}]}
  """

pub const brim_json = """
  \{"product": "BRIM", "dough_kg": 320, "ingredients": [
    \{"code": 1, "name": "flour", "flour": true, "percent": 100},
    \{"code": 10, "name": "water", "percent": 65},
    \{"code": 20, "name": "salt", "percent": 2}]}
  """

pub const flour_json = """
  \{"product": "MANY", "dough_kg": 65536, "ingredients": [
    \{"code": 1, "name": "flour", "flour": true, "percent": 100}]}
  """
