// batchcards PLANT ORDER [--out CARDS] [--by-scale]
import cli
import io
import json { Json }
import system
import ./batch_limits { Breach }
import ./card { max_batches, max_doses }
import ./deck { Fault, Mismatch }
import ./order { Order }
import ./plan { Problem }
import ./plant { Plant }
import ./rules
import ./sheet
import ./weights { show }

// Nothing is saved but a deck whose cards have all been compared, and that was planned for the
// plant and the order that were read.
claim before io.save(_, saved, _) {
  any deck.write(written_for, written) returned checked {
    saved == checked.bytes and any plan.make(planned_for, ordered) returned planned {
      planned == written
        and planned_for == written_for
        and read<Plant> returned planned_for
        and read<Order> returned ordered
        and rules.are_kept(planned_for, ordered, checked.views)
    }
  }
}

claim never uses files except [files.read, io.save]

// Splits an order into batches, prints their sheet, and writes the mixer's cards.
data Options {
  plant: cli.File,  // the bowl and the scales, as JSON
  order: cli.File,  // the recipe and how much dough to make, as JSON
  out: cli.File?,   // save the cards in this file
  by_scale: Bool,   // add each scale's totals to the sheet
}

Options is cli.Cli {
  plant as "PLANT", order as "ORDER", out as "-o --out CARDS", by_scale as "--by-scale"
}

table Trouble      | exit_code: u8 {
  impossible_order | 1
  bad_input        | 2
  lost_output      | 3
  cards_differ     | 4
}

data Failure { trouble: Trouble, message: Text }

fn read<T: Json + Owned>(file: cli.File) -> T {
  contents = io.read(file.path()) catch e {
    fail Failure { trouble: :bad_input, message: e.unquoted() }
  }

  json.decode_strict<T>(contents) catch e {
    place = if e.path.is_empty() { "" } else { "{e.path}: " }
    fail Failure { trouble: :bad_input, message: "{file.text()}: {place}{e.reason}" }
  }
}

fn save(out: cli.File, cards: [u8], options: Options) {
  {
    for input in [options.plant, options.order] {
      if io.is_same_file(out.path(), input.path()) {
        fail Failure { trouble: :bad_input, message: "--out would overwrite {input.text()}" }
      }
    }

    // The sheet would run on after the cards, or be lost with the file that they replace.
    if io.is_same_file(out.path(), "/dev/stdout") and not io.is_same_file(out.path(), "/dev/null") {
      fail Failure { trouble: :bad_input, message: "--out can't be where the sheet is printed" }
    }

    io.save(out.path(), cards)
  } catch io.Error(e) {
    fail Failure { trouble: :lost_output, message: "can't save the cards: {e.unquoted()}" }
  }
}

fn too_many_to_dose(count: Int) -> Text {
  "{count} ingredients have to be dosed, but a card has {max_doses} dosing steps"
}

fn explain_problem(problem: Problem) -> Text {
  match problem {
    :too_light(name, batches) =>
      "in {batches.with_noun("batch", "batches")}, a dose of {name} is less than one hand step"
    :too_many_ingredients(count) => too_many_to_dose(count)
    :too_many_top_ups(count, starter, top_ups) =>
      "{too_many_to_dose(count)}: short of {starter}, topping up {top_ups.join(", ")}"
    :too_many_batches => "the order needs more than the {max_batches} batches that cards can number"
  }
}

fn explain_breach(breach: Breach) -> Text {
  match breach {
    :too_much_by_hand(name, weight, most) =>
      "a batch has {show(weight)} of {name} by hand, but hand_max_kg is {show(most)}"
    :batch_too_light(weight, least) =>
      "a batch weighs {show(weight)}, but bowl_min_kg is {show(least)}"
  }
}

fn explain_fault(fault: Fault) -> Text {
  match fault {
    :unwritable(why) => "the old writer refuses it ({why.name})"
    :unreadable(:old_writer, why) => "the old reader refuses the old writer's card ({why.name})"
    :unreadable(:new_writer, why) => "the old reader refuses the new writer's card ({why.name})"
    :different(from_old, from_new) => "the old card reads as {from_old}, the new as {from_new}"
    :unplanned(view) => "both cards read as {view}, which isn't what was planned"
  }
}

fn run(options: Options) {
  the_plant = read<Plant>(options.plant)
  the_order = read<Order>(options.order)
  the_plan = plan.make(the_plant, the_order) catch problem {
    fail Failure { trouble: :impossible_order, message: explain_problem(problem) }
  }

  batch_limits.check(the_plant, the_plan) catch breach {
    fail Failure { trouble: :impossible_order, message: explain_breach(breach) }
  }

  cards = deck.write(the_plant, the_plan) catch Mismatch { number, fault } {
    fail Failure { trouble: :cards_differ, message: "batch {number}: {explain_fault(fault)}" }
  }

  proof rules.follow_from_plan(the_plant, the_order, the_plan, cards.views)
  if options.out is some(out) { save(out, cards.bytes, options) }
  io.write_stdout(sheet.text(the_plant, the_order, the_plan, cards, options.by_scale)) catch e {
    fail Failure { trouble: :lost_output, message: "the sheet is incomplete: {e.unquoted()}" }
  }
}

fn main() -> u8 {
  options = cli.read<Options>("batchcards") catch e { return cli.report(e) }
  run(options) catch failure {
    message = system.unquoted_line(failure.message)
    return io.report(failure.trouble.exit_code, "batchcards: {message}")
  }

  0
}
