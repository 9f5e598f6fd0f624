// These tests run the real main on a simulated machine, except for the last, which only calls the
// code that words a refusal. Their inputs are in inputs.tests and samples.tests.
import server/scenarios {
  CommandResult, check_all_or_nothing, check_concurrent, read_file, read_file_bytes, run_command,
  write_file,
}
import ./inputs {
  all_in_starter, brim_json, country_order, edge_json, fillers, flour_json, hand_json,
  no_scales_json, one_scale_plant, open_plant, poolish_json, sesame_json, small_meter_json,
  tub_order, white_json, with_hand_step,
}
import ./model
import ./old_cards { OldCards }
import ./samples {
  by_scale_sheet, dedicated_json, edited, order_json, order_sheet, plant_json, sample_order,
  sample_plant,
}
import ./sketches { Fraction, OrderSketch, PlantSketch, having, starter_in_recipe }

fn with_tool(scene: fn()) {
  scenarios.run(main, autostart: false, () => {
    write_file("plant", plant_json)
    write_file("order", order_json)
    write_file("larger", edited(order_json, "450", "900"))
    scene()
  })
}

// Each file in src/sheets/ is all that one of these tests expects to be printed.
const sheets = embed "sheets/"

fn printed(name: Str) -> CommandResult {
  (_, sheet) = sheets.first_where(((file, _)) => file == name) else panic("no such sheet")
  CommandResult { stdout: sheet.utf8_lossy() }
}

fn refused(exit_code: u8, message: Str) -> CommandResult {
  CommandResult { exit_code, stderr: "batchcards: {message}\n" }
}

// Runs an edited sample order that has to be refused, and so leave the last cards alone.
fn run_edited(from: Str, to: Str) -> CommandResult {
  write_file("edited", edited(order_json, from, to))
  write_file("cards", "yesterday's")
  outcome = run_command("plant edited --out cards")
  expect read_file("cards") == "yesterday's"
  outcome
}

// ---- Batches and scales ----

test "the sheet is printed, and the cards are saved if asked for" with scenarios {
  with_tool(() => {
    with_sheet = CommandResult { stdout: order_sheet.utf8_lossy() }
    expect run_command("plant order") == with_sheet
    expect run_command("plant order --out cards") == with_sheet

    planned = plan.make(sample_plant(), sample_order())
    expect read_file_bytes("cards")
      == planned.card(1).pack() + planned.card(2).pack() + planned.card(3).pack()
  })
}

test "--by-scale adds a table to the sheet, and doesn't change the cards" with scenarios {
  with_tool(() => {
    write_file("plant", open_plant())
    expect run_command("plant order --by-scale -o with")
      == CommandResult { stdout: by_scale_sheet.utf8_lossy() }
    expect run_command("plant order -o without").exit_code == 0
    expect read_file_bytes("with")?.size == 192
    expect read_file_bytes("with") == read_file_bytes("without")
  })
}

test "a small order's flour is on a shared scale" with scenarios {
  with_tool(() => {
    write_file("plant", open_plant())
    write_file("order", edited(order_json, "450", "18"))
    expect run_command("plant order") == printed("small_order.txt")
  })
}

test "a starter with rye in it stays off the scale that never takes rye" with scenarios {
  with_tool(() => {
    bench = `{"number": 5, "name": "rye bench", "step_g": 50, "min_kg": 1, "max_kg": 15}`
    write_file(
      "plant",
      edited(open_plant(), `"max_kg": 60}`, `"max_kg": 60, "never": [2]}, ` + bench),
    )
    expect run_command("plant order --by-scale") == printed("rye_bench.txt")
  })
}

test "with no scales it's all added by hand, and a null counts as left out" with scenarios {
  with_tool(() => {
    write_file("plant", no_scales_json)
    write_file("order", hand_json)
    expect run_command("plant order --by-scale") == printed("no_scales.txt")
  })
}

test "a leftover step takes a third batch, and the first of two equal scales wins" with scenarios {
  with_tool(() => {
    bench = `{"number": 9, "name": "bench", "step_g": 1, "min_kg": 0.05, "max_kg": 4}`
    write_file("plant", edited(plant_json, `"max_kg": 40}`, `"max_kg": 40}, ` + bench))
    write_file("order", brim_json)
    expect run_command("plant order") == printed("leftover_step.txt")
  })
}

// ---- A tub of starter ----

test "starter to spare stays in the tub" with scenarios {
  with_tool(() => {
    write_file("order", tub_order("450", "500"))
    expect run_command("plant order") == printed("starter_to_spare.txt")
  })
}

test "exactly enough starter isn't short" with scenarios {
  with_tool(() => {
    write_file("order", tub_order("172", "27"))
    expect run_command("plant order") == printed("exactly_enough.txt")
  })
}

test "a tub that's a milligram under the recipe's weight is short, and loses a step"
    with scenarios {
  with_tool(() => {
    write_file("order", tub_order("172", "26.999999"))
    expect run_command("plant order") == printed("milligram_short.txt")
  })
}

test "a short starter is made up with fresh flour and water, and the sheet says so" with scenarios {
  with_tool(() => {
    write_file("order", tub_order("450", "60"))
    expect run_command("plant order -o cards") == printed("short_starter.txt")

    planned = plan.make(sample_plant(), json.decode_strict<Order>(tub_order("450", "60")))
    expect read_file_bytes("cards")
      == planned.card(1).pack() + planned.card(2).pack() + planned.card(3).pack()
  })
}

test "the line about a shortage has the starter's name and its doses' sum" with scenarios {
  with_tool(() => {
    write_file("plant", dedicated_json)
    write_file("order", tub_order("450", "40.019", "sponge"))
    expect run_command("plant order --by-scale") == printed("short_sponge.txt")
  })
}

test "a shortage of under half a gram is shown to the milligram" with scenarios {
  with_tool(() => {
    write_file("plant", plant_json.utf8_lossy().replace(`"max_kg"`, `"never": [90], "max_kg"`))
    write_file("order", edited(country_order("1.0003"), "450", "6.373"))
    expect run_command("plant order") == printed("slight_shortage.txt")
  })
}

test "the starter's scale is chosen for what's in the tub" with scenarios {
  with_tool(() => {
    write_file("order", tub_order("100", "0.7505"))
    expect run_command("plant order") == printed("starter_on_micro.txt")
  })
}

test "a tub with too little to weigh exits with 1, and an empty one with 2" with scenarios {
  with_tool(() => {
    write_file("order", tub_order("450", "0.0002"))
    expect run_command("plant order")
      == refused(1, "in 3 batches, a dose of levain is less than one hand step")

    write_file("order", tub_order("450", "0"))
    expect run_command("plant order")
      == refused(2, "order: starter.have_kg: must be above 0, and at most 1000000")
  })
}

// ---- Top-ups ----

test "the table by scale has the top-ups, but not one that's left out" with scenarios {
  with_tool(() => {
    traces = [all_in_starter(31, "yeast", "0.05"), all_in_starter(32, "malt", "0.0001")]
    write_file("order", country_order("60", traces))
    expect run_command("plant order --by-scale") == printed("top_ups_by_scale.txt")
  })
}

test "a top-up by hand counts against hand_max_kg" with scenarios {
  with_tool(() => {
    write_file("plant", edited(dedicated_json, `"hand_max_kg": 7`, `"hand_max_kg": 0.004`))
    expect run_command("plant order").exit_code == 0
    expect run_edited(`"levain"`, `"levain", "have_kg": 70.5`)
      == refused(1, "a batch has 8.5 g of rye flour by hand, but hand_max_kg is 4 g")
  })
}

// In 4 batches, the first would weigh 160.065 kg, and the yeast would be a 13th thing to dose.
test "top-ups don't refuse an order in a count of batches that overfills the bowl" with scenarios {
  with_tool(() => {
    extras = [all_in_starter(31, "yeast", "0.05")] + fillers("abcdef")
    write_file("order", edited(country_order("97", extras), "450", "640"))
    expect run_command("plant order") == printed("count_overfills_bowl.txt")
  })
}

// In 3 or 4 batches, the water takes two loads.
test "top-ups don't refuse an order in a count whose cards are too full without them"
    with scenarios {
  with_tool(() => {
    write_file("plant", with_hand_step(dedicated_json, "2"))
    write_file("order", country_order("67.85", fillers("abcdefg")))
    expect run_command("plant order") == printed("count_overfills_card.txt")
  })
}

// In 4 batches the rye's top-up is too light to add, which leaves room for the water's two loads.
test "for a 13th load the fewest batches win, even if a top-up is then left out" with scenarios {
  with_tool(() => {
    write_file("plant", with_hand_step(dedicated_json, "2"))
    write_file("order", country_order("68.23", fillers("abcdef")))
    expect run_command("plant order") == printed("thirteenth_load.txt")
  })
}

test "a refusal for top-ups names the short starter and what's topped up" with scenarios {
  with_tool(() => {
    write_file("order", country_order("67.85", fillers("abcdefg")))
    too_many = "13 ingredients have to be dosed, but a card has 12 dosing steps"
    expect run_command("plant order")
      == refused(1, "{too_many}: short of levain, topping up rye flour")

    // This recipe is too long for a card with any amount of starter.
    write_file("order", country_order("60", fillers("abcdefgh")))
    expect run_command("plant order") == refused(1, too_many)
  })
}

test "a refusal for top-ups doesn't count or name one that's left out" with scenarios {
  with_tool(() => {
    traces = [all_in_starter(32, "malt", "0.0001"), all_in_starter(31, "yeast", "0.05")]
    write_file("order", country_order("60", traces + fillers("abcdefg")))
    too_many = "14 ingredients have to be dosed, but a card has 12 dosing steps"
    expect run_command("plant order")
      == refused(1, "{too_many}: short of levain, topping up rye flour, yeast")
  })
}

// ---- Low totals ----

test "the sheet warns of salt that's lost to a coarse scale" with scenarios {
  with_tool(() => {
    write_file("plant", one_scale_plant(bowl_kg: "160", step_g: "1000", min_kg: "1", max_kg: "100"))
    write_file("order", edited(order_json, "450", "160"))
    expect run_command("plant order") == printed("low_salt.txt")
  })
}

test "the sheet warns of yeast that a short starter doesn't bring" with scenarios {
  with_tool(() => {
    write_file("plant", with_hand_step(plant_json, "1"))
    write_file("order", poolish_json)
    expect run_command("plant order") == printed("low_yeast.txt")
  })
}

test "a tub that's almost empty brings none of a trace, and the sheet warns of it" with scenarios {
  with_tool(() => {
    write_file("plant", with_hand_step(plant_json, "1"))
    write_file("order", country_order("0.003", [all_in_starter(31, "yeast", "0.0001")]))
    expect run_command("plant order") == printed("almost_empty_tub.txt")
  })
}

test "a low starter comes first, and exactly nine tenths isn't low" with scenarios {
  with_tool(() => {
    write_file(
      "plant",
      one_scale_plant(bowl_kg: "200", step_g: "900", min_kg: "0.9", max_kg: "180"),
    )
    write_file("order", edge_json)
    expect run_command("plant order") == printed("low_starter.txt")
  })
}

// ---- Refused orders and inputs ----

test "an order that can't be made exits with 1" with scenarios {
  with_tool(() => {
    expect run_edited("450", "1")
      == refused(1, "in 1 batch, a dose of ascorbic acid is less than one hand step")

    write_file("plant", edited(plant_json, "160", "0.001"))
    expect run_command("plant order")
      == refused(1, "the order needs more than the 65535 batches that cards can number")
  })
}

test "one batch more than cards can number exits with 1" with scenarios {
  with_tool(() => {
    write_file("plant", edited(plant_json, "160", "1"))
    write_file("order", flour_json)
    expect run_command("plant order")
      == refused(1, "the order needs more than the 65535 batches that cards can number")
  })
}

test "too much by hand exits with 1 and saves nothing, but the limit itself is fine"
    with scenarios {
  with_tool(() => {
    write_file("plant", dedicated_json)
    write_file("order", edited(sesame_json, "297.5", "297.503"))
    expect run_command("plant order -o cards")
      == refused(1, "a batch has 7.0001 kg of sesame by hand, but hand_max_kg is 7 kg")
    expect read_file_bytes("cards") is none

    write_file("order", sesame_json)
    expect run_command("plant order --by-scale") == printed("at_hand_max.txt")
  })
}

test "a batch that's too light exits with 1, and saves nothing" with scenarios {
  with_tool(() => {
    write_file("plant", small_meter_json)
    write_file("order", edited(white_json, "324", "323.9"))
    expect run_command("plant order -o cards")
      == refused(1, "a batch weighs 80.849 kg, but bowl_min_kg is 81 kg")
    expect read_file_bytes("cards") is none

    write_file("order", white_json)
    expect run_command("plant order") == printed("at_bowl_min.txt")
  })
}

test "bad input exits with 2" with scenarios {
  with_tool(() => {
    expect run_command("plant x") == refused(2, "x: no such file or folder")
    expect run_edited("95", "90") == refused(2, "edited: the flours must add up to 100 percent")
    expect run_edited("95", "94") == refused(2, "edited: the flours must add up to 100 percent")
    expect run_edited(`"code": 20`, `"code": 0`)
      == refused(2, "edited: ingredients[3].code: must be 1 to 4095")
    expect run_command("plant").exit_code == 2

    write_file("plant", edited(dedicated_json, "[1, 2]", `[1, 2], "never": [2]`))
    expect run_command("plant order")
      == refused(2, "plant: scales[0]: a code is given twice, in only and in never")
  })
}

// ---- Saving the cards ----

test "the cards never overwrite an input" with scenarios {
  with_tool(() => {
    expect run_command("plant order --out order") == refused(2, "--out would overwrite order")
    expect run_command("plant order -o ./order") == refused(2, "--out would overwrite order")
    expect run_command("plant order -o plant") == refused(2, "--out would overwrite plant")
    expect read_file_bytes("order") == order_json and read_file_bytes("plant") == plant_json
  })
}

test "cards that can't be saved exit with 3, and no sheet is printed" with scenarios {
  with_tool(() => {
    expect run_command("plant order -o x/cards")
      == refused(3, "can't save the cards: x/cards: no such file or folder")
  })
}

test "cards that don't match exit with 4, and aren't saved" with scenarios {
  with_tool(() => {
    OldCards.write.answer_next(List.filled(64, u8(0)))
    expect run_command("plant order -o cards")
      == refused(4, "batch 1: the old reader refuses the old writer's card (bad_checksum)")
    expect read_file_bytes("cards") is none
  })
}

test "a last card that doesn't match leaves the earlier file as it was" with scenarios {
  with_tool(() => {
    planned = plan.make(sample_plant(), sample_order())
    for number in [1, 2, 2] { OldCards.write.answer_next(planned.card(number).pack()) }
    write_file("cards", "yesterday's")

    outcome = run_command("plant order -o cards")
    expect outcome.exit_code == 4 and outcome.stdout == ""
    expect outcome.stderr.starts_with("batchcards: batch 3: the old card reads as ")
    expect read_file("cards") == "yesterday's"
  })
}

test "whatever fails, the file has the old cards or all of the new ones" with scenarios {
  with_tool(() => {
    write_file("cards", "yesterday's")
    check_all_or_nothing("plant order -o cards")
  })
}

test "two orders saved at once aren't mixed" with scenarios {
  with_tool(() => check_concurrent("plant order -o cards", "plant larger -o cards"))
}

// ---- The wording of a refusal, for generated orders and without main ----

test "a refusal for too many things names each one that the baker can't count in the recipe" (
  plant_sketch: PlantSketch,
  order_sketch: OrderSketch,
  filler: Fraction,
  part: Fraction,
) {
  plant = plant_sketch.build()
  things = each(11, 12, 13)
  recipe = order_sketch.with_things_to_dose(things, filler)
  order = having(recipe, starter_in_recipe(recipe) * part / 1001 + 1)
  _ = model.cards(plant, order) catch refusal {
    :too_many_things(count, top_ups) = refusal else return
    expect count == things + top_ups.size

    var expected = "{count} ingredients have to be dosed, but a card has 12 dosing steps"
    for at, name in top_ups {
      expected.add(if at == 0 { ": short of starter, topping up {name}" } else { ", {name}" })
    }

    _ = plan.make(plant, order) catch problem {
      expect explain_problem(problem) == expected
      return
    }

    panic("only the model refuses it")
  }
}
