// How a command refuses a plan. parser.tests has each of a plan's mistakes.
import server/scenarios { run_command, write_file }
import ../main { refused, with_tool }
import ../samples { edited }
import ./plans { small_bands, small_plan, small_sets, whole_grams }

test "a missing file, an unknown set and a bad plan are each explained" with scenarios {
  with_tool(() => {
    expect run_command("replay plan both log") == refused(`"log": no such file or folder`)
    expect run_command("replay plan all -")
      == refused("the plan has no set named all, only single, both")
    write_file("plan", edited(small_plan(), "2 of 3", "3 of 2"))
    expect run_command("replay plan both -") == refused("plan, line 5: 3 of 2 can never happen")
    write_file("plan", "{small_bands()}\n{small_sets}\n")
    expect run_command("replay plan both -") == refused("plan: there's no false alarm `limit`")
  })
}

test "chances that don't add up, and a band that lacks them, are each refused" with scenarios {
  with_tool(() => {
    write_file("plan", edited(small_plan(), "healthy rest", "healthy 79.9%"))
    expect run_command("compare plan") == refused(
      "plan: the healthy chances add up to 0.999 and not 1. If that's from rounding, write `rest` "
        + "for the largest"
    )
    write_file("plan", "band least: below 380\n{small_plan()}")
    expect run_command("chances plan")
      == refused("plan, line 1: a band ends with `healthy CHANCE drifting CHANCE`, as on line 2")
  })
}

test "a mixed plan and a spread of 0 are each refused at their line" with scenarios {
  with_tool(() => {
    write_file("plan", "{small_plan()}\ndrift light: mean 398 spread 2\n")
    expect run_command("compare plan") == refused(
      "plan, line 9: typed chances, as on line 1, can't be mixed with `healthy`, `drift` or "
        + "`scale` lines"
    )
    write_file("plan", edited(whole_grams, "spread 3.2", "spread 0"))
    expect run_command("chances plan")
      == refused("plan, line 3: a spread has to be above 0, and 0 isn't")
  })
}

test "an interval that isn't whole is refused at its line" with scenarios {
  with_tool(() => {
    write_file("plan", "{small_plan()}\nevery 2.5 minutes\n")
    expect run_command("chances plan") == refused(
      "plan, line 9: 2.5 isn't an interval, which is a whole number of minutes from 1 to 1440"
    )
  })
}

test "a limit in hours with no interval, or shorter than one, is refused at its line"
    with scenarios {
  with_tool(() => {
    write_file("plan", "limit 40 hours\n{small_bands()}\n{small_sets}\n")
    expect run_command("compare plan")
      == refused("plan, line 1: a limit in hours needs an `every NUMBER minutes` line")
    write_file("plan", "{small_plan(limit: "0.25 hours")}\nevery 20 minutes\n")
    expect run_command("compare plan")
      == refused("plan, line 8: the limit is shorter than one interval of 20 minutes")
  })
}

test "a limit with a misspelt unit is refused with the forms for hours" with scenarios {
  with_tool(() => {
    write_file("plan", "{small_plan(limit: "24 hrs")}\nevery 5 minutes\n")
    expect run_command("compare plan") == refused(
      "plan, line 8: expected `band NAME: …`, `rule NAME: …`, `set NAME: …`, `limit NUMBER`, "
        + "`limit NUMBER hours`, `every NUMBER minutes`, `healthy: …`, `drift NAME: …` or "
        + "`scale STEP`"
    )
  })
}
