// The batch sheet that the baker reads. Its batches are what the old reader saw on the cards.
import unicode
import ./deck { Deck }
import ./old_cards { View, Weighing }
import ./order { Order }
import ./plan { Plan }
import ./plant { Plant }
import ./weights { rounded, show, show_rounded }

pub fn text(plant: Plant, order: Order, plan: Plan, deck: Deck, by_scale: Bool = false) -> Text {
  dough = deck.views.sum(weight_of)
  batches = plan.batches.with_noun("batch", "batches")
  title = "{order.product}: {show(dough)} of dough in {batches}\n"
  var sections: List<Text> = [title + shortage(order, plan) + low_totals(order, plan)]
  for alike in deck.views.chunks_by(view => view.weighings) {
    sections.push(heading(alike) + doses(plan, alike[0].weighings))
  }

  sections.push(totals(order, plan))
  if by_scale { sections.push(scale_totals(plant, plan)) }
  sections.push("The old reader sees the same on both writers' cards.\n")
  sections.join("\n")
}

// Dough that's short of starter rises more slowly, so the baker gets a line about it.
fn shortage(order: Order, plan: Plan) -> Text {
  starter = plan.starter else return ""
  if not order.is_short_of_starter() { return "" }
  dosed = starter.weight()
  in_recipe = order.starter_in_recipe()

  // Rounding mustn't hide the shortage.
  shown = if rounded(in_recipe) > dosed { rounded(in_recipe) } else { in_recipe }
  line = "Short of {starter.name}: {show(dosed)} instead of {show(shown)}"

  // As a table, it gets the same care over control characters as every other line with a name.
  unicode.format_table([[line]], [:left])
}

// One step can be much of an ingredient, so a total that's within a step can still spoil the dough.
fn low_totals(order: Order, plan: Plan) -> Text {
  var rows = List<List<Text>>()
  if plan.starter is some(starter) and not order.is_short_of_starter() {
    warn_if_low(edit rows, starter.name, starter.weight(), order.starter_in_recipe())
  }

  parts = order.parts()
  for ingredient in order.ingredients {
    total =
      plan.fresh_dosed(ingredient.code) + ingredient.weight_in_starter(parts, plan.starter_dosed())
    warn_if_low(edit rows, ingredient.name, total, order.target(parts, ingredient))
  }

  unicode.format_table(rows, [:left])
}

fn warn_if_low(edit rows: List<List<Text>>, name: Str, total: Int, target: Int) {
  if total * 10 < target * 9 {
    rows.push(["Low on {name}: {show_rounded(total)} instead of {show_rounded(target)}"])
  }
}

fn weight_of(view: View) -> Int { view.weighings.sum(weighing => weighing.milligrams) }

fn heading(alike: [View]) -> Text {
  first = alike[0]
  weight = show(weight_of(first))
  if alike.size == 1 { return "Batch {first.number}: {weight}\n" }
  "Batches {first.number} to {alike[alike.size - 1].number}: {weight} each\n"
}

fn doses(plan: Plan, weighings: [Weighing]) -> Text {
  lines = plan.lines()
  var rows = List<List<Text>>()
  for weighing in weighings {
    line = lines.first_where(line => line.code == weighing.ingredient)
      else panic("a deck only has its plan's ingredients")
    rows.push(["", line.name, line.scale.name, show(weighing.milligrams)])
  }

  unicode.format_table(rows, [:left, :left, :left, :right])
}

fn totals(order: Order, plan: Plan) -> Text {
  var rows: List<List<Text>> = [["Whole order", "fresh", "in starter", "total", "target"]]
  parts = order.parts()
  for ingredient in order.ingredients {
    fresh = plan.fresh_dosed(ingredient.code)
    in_starter = ingredient.weight_in_starter(parts, plan.starter_dosed())
    amounts = [fresh, in_starter, fresh + in_starter, order.target(parts, ingredient)]
    var row: List<Text> = ["  {ingredient.name}"]
    for amount in amounts {
      row.push(if amount == 0 { "-" } else { show_rounded(amount) })
    }

    rows.push(row)
  }

  unicode.format_table(rows, [:left, :right, :right, :right, :right])
}

// What each scale has to be ready to weigh, over the whole order.
fn scale_totals(plant: Plant, plan: Plan) -> Text {
  lines = plan.lines()
  var rows = List<List<Text>>()
  for scale in plant.scales + [plant.hand()] {
    for line in lines {
      if line.scale.number == scale.number {
        rows.push(["", scale.name, line.name, show(line.weight())])
      }
    }
  }

  "By scale\n" + unicode.format_table(rows, [:left, :left, :left, :right])
}
