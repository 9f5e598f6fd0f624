// The batch sheet that the baker reads. Its batches are what the old reader saw on the cards.
import unicode
import ./deck { Deck }
import ./old_cards { View, Weighing }
import ./order { Order }
import ./plan { Line, Plan }
import ./plant { Plant }
import ./weights { rounded, show, show_rounded }

// What the whole order gets of one ingredient, and what it should get, in milligrams. The table of
// totals and the warnings both show these, so they always agree.
data Total { name: Text, fresh: Int, in_starter: Int, target: Int }

fn Total.weight(self) -> Int { @fresh + @in_starter }

pub fn text(plant: Plant, order: Order, plan: Plan, deck: Deck, by_scale: Bool = false) -> Text {
  dough = deck.views.sum(weight_of)
  batches = plan.batches.with_noun("batch", "batches")
  title = "{order.product}: {show(dough)} of dough in {batches}\n"
  totals = totals_of(order, plan)
  var sections: List<Text> = [title + warnings(order, plan, totals)]
  for alike in deck.views.chunks_by(view => view.weighings) {
    sections.push(heading(alike) + doses(plan, alike[0].weighings))
  }

  sections.push(totals_table(totals))
  if by_scale { sections.push(scale_totals(plant, plan)) }
  sections.push("The old reader sees the same on both writers' cards.\n")
  sections.join("\n")
}

fn totals_of(order: Order, plan: Plan) -> List<Total> {
  parts = order.parts()
  order.ingredients.map(ingredient => Total {
    name: ingredient.name,
    fresh: plan.fresh_dosed(ingredient.code),
    in_starter: ingredient.weight_in_starter(parts, plan.starter_dosed()),
    target: order.target(parts, ingredient),
  })
}

// The lines under the title: at most one for the starter, and then one for each low ingredient.
fn warnings(order: Order, plan: Plan, totals: [Total]) -> Text {
  var lines = totals.filter_map(total => low_warning(total.name, total.weight(), total.target))
  if plan.starter is some(starter) and starter_warning(order, starter) is some(line) {
    lines.insert(0, line)
  }

  // As a table, they get the same care over control characters as every other line with a name.
  unicode.format_table(lines.map(line => [line]), [:left])
}

// Dough that's short of starter rises more slowly, so the baker is told of any shortage.
fn starter_warning(order: Order, starter: Line) -> Text? {
  dosed = starter.weight()
  in_recipe = order.starter_in_recipe()
  if not order.is_short_of_starter() { return low_warning(starter.name, dosed, in_recipe) }

  // Rounding mustn't hide the shortage.
  shown = if rounded(in_recipe) > dosed { rounded(in_recipe) } else { in_recipe }
  "Short of {starter.name}: {show(dosed)} instead of {show(shown)}"
}

// One step can be much of an ingredient, so a total that's within a step can still spoil the dough.
fn low_warning(name: Str, total: Int, target: Int) -> Text? {
  if total * 10 >= target * 9 { return none }
  "Low on {name}: {show_rounded(total)} instead of {show_rounded(target)}"
}

fn weight_of(view: View) -> Int { view.weighings.sum(weighing => weighing.milligrams) }

fn heading(alike: [View]) -> Text {
  first = alike[0]
  weight = show(weight_of(first))
  if alike.size == 1 { return "Batch {first.number}: {weight}\n" }
  "Batches {first.number} to {alike[alike.size - 1].number}: {weight} each\n"
}

fn doses(plan: Plan, weighings: [Weighing]) -> Text {
  lines = plan.lines()
  var rows = List<List<Text>>()
  for weighing in weighings {
    line = lines.first_where(line => line.code == weighing.ingredient)
      else panic("a deck only has its plan's ingredients")
    rows.push(["", line.name, line.scale.name, show(weighing.milligrams)])
  }

  unicode.format_table(rows, [:left, :left, :left, :right])
}

fn totals_table(totals: [Total]) -> Text {
  var rows: List<List<Text>> = [["Whole order", "fresh", "in starter", "total", "target"]]
  for total in totals {
    var row: List<Text> = ["  {total.name}"]
    for amount in [total.fresh, total.in_starter, total.weight(), total.target] {
      row.push(if amount == 0 { "-" } else { show_rounded(amount) })
    }

    rows.push(row)
  }

  unicode.format_table(rows, [:left, :right, :right, :right, :right])
}

// What each scale has to be ready to weigh, over the whole order.
fn scale_totals(plant: Plant, plan: Plan) -> Text {
  lines = plan.lines()
  var rows = List<List<Text>>()
  for scale in plant.scales + [plant.hand()] {
    for line in lines {
      if line.scale.number == scale.number {
        rows.push(["", scale.name, line.name, show(line.weight())])
      }
    }
  }

  "By scale\n" + unicode.format_table(rows, [:left, :left, :left, :right])
}
