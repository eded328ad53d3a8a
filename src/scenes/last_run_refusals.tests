// Which last runs are refused, and which file and line are blamed.
import server/scenarios { run_command, write_file }
import ../main {
  daily_example_outages, down_until, last_run_options, output_for, refused, rows_of, with_files,
  write_last_run,
}
import ../samples { allowances_header, bundles_header, expiries_header, outages_header }
import ./fixtures {
  after_early_repair, after_withdrawn_delay, on_second_day, second_day_options, surf_allowance,
  surf_and_araw, surf_and_chat, surf_and_chat_expiries,
}

test "the last run needs both of its tables" with scenarios {
  after_early_repair(() => {
    result = run_command(
      "outages bundles {each("--last-expiries expiries", "--last-allowances allowances")}"
    )
    expect result.exit_code == 2 and result.stdout == ""
    expect result.stderr.contains("give both --last-expiries and --last-allowances, or neither")
    expect run_command("outages bundles --last-expiries expiries --last-allowances x")
      == refused(2, `"x": no such file or folder`)
  })
}

test "an expiry row is refused unless the bundles still give its purchase as it was sold"
    with scenarios {
  (sold, changed, problem) = each(
    ("Surf2", "Surf3", "0917's bundle Surf2 isn't among the bundles"),
    ("0917", "0918", "0917's bundle Surf2 isn't among the bundles"),
    ("08:00", "09:00", "the bundles now give 0917's bundle Surf2 an old_start of 2026-11-01 09:00"),
    (",48,", ",66,", "the bundles now give 0917's bundle Surf2 an old_expiry of 2026-11-04 02:00"),
  )
  after_early_repair(() => {
    write_file("bundles", bundles_header + surf_and_chat.replace(sold, changed))
    expect run_command("outages bundles {last_run_options} --csv changes")
      == refused(1, "expiries: {problem}, on line 2")
  })
}

test "a last run with another night is refused, even if its night ended at the same time"
    with scenarios {
  on_second_day(() => {
    expect run_command("outages bundles {second_day_options()} --night 23:00-06:00")
      == refused(1, "expiries: the bundles now give 0919's bundle Owl1 420 sold_minutes, on line 5")
  })
}

test "where the last run's tables disagree, the row's own file is named" with scenarios {
  after_early_repair(() => {
    write_last_run(surf_and_chat_expiries, "")
    expect run_command("outages bundles {last_run_options} --csv changes") == refused(
      1,
      "expiries: restored_days is 1, but 0917's bundle Surf2 has 0 allowance rows, on line 2",
    )

    write_last_run("", surf_allowance)
    expect run_command("outages bundles {last_run_options}")
      == refused(1, "allowances: 0917's bundle Surf2 has no expiry row, on line 2")
  })
}

test "the last run's expiries are refused with the allowances of the day before" with scenarios {
  expiries = """
    09170000001,Surf3,2026-11-01 08:00,2026-11-04 08:00,2026-11-01 08:00,2026-11-08 02:00,4320,5400,3
    09170000004,Araw2,2026-11-01 18:00,2026-11-03 00:00,2026-11-01 18:00,2026-11-04 00:00,1800,480,1

    """
  allowances = """
    09170000001,Surf3,2026-11-04 08:00,2026-11-05 08:00,1024
    09170000001,Surf3,2026-11-05 08:00,2026-11-06 08:00,1024
    09170000001,Surf3,2026-11-06 08:00,2026-11-07 02:00,1024
    09170000004,Araw2,2026-11-03 00:00,2026-11-04 00:00,500

    """
  options = "{down_until("06 08:00")} {last_run_options}"
  problem =
    "an allowance must last 24 hours, or less if it ends at its new_expiry, 2026-11-08 02:00"
  with_files(daily_example_outages, bundles_header + surf_and_araw, () => {
    write_last_run(expiries, allowances)
    expect run_command("outages bundles {options} --csv changes")
      == refused(1, "allowances: {problem}, on line 4")
  })
}

test "a kept expiry can't give a night bundle an allowance for a night that it didn't lose"
    with scenarios {
  problem = "0917's bundle Owl1 would get more allowances than the nights that it lost"
  after_withdrawn_delay(daily_mb: "500", () => {
    expect run_command("outages bundles {last_run_options} --csv {each("notices", "changes")}")
      == refused(1, "expiries: {problem}, on line 2")
  })
}

const cut_short = "the table doesn't end with a line break, so it may have been cut short"

test "allowances that have lost their last two bytes are refused" with scenarios {
  expiries = """
    09170000001,Surf3,2026-11-01 08:00,2026-11-04 08:00,2026-11-01 08:00,2026-11-06 02:00,4320,2520,2
    09170000004,Araw2,2026-11-01 18:00,2026-11-03 00:00,2026-11-01 18:00,2026-11-04 00:00,1800,480,1

    """
  allowances = """
    customer,bundle,from,until,mb
    09170000001,Surf3,2026-11-04 08:00,2026-11-05 08:00,1024
    09170000001,Surf3,2026-11-05 08:00,2026-11-06 02:00,1024
    09170000004,Araw2,2026-11-03 00:00,2026-11-04 00:00,50
    """
  with_files(daily_example_outages, bundles_header + surf_and_araw, () => {
    write_last_run(expiries, "")
    write_file("allowances", allowances)
    expect run_command("outages bundles {second_day_options()} --csv changes")
      == refused(1, "allowances: {cut_short}, on line 4")
  })
}

test "wherever a table is cut within a line, it's refused as cut short, with that line"
    with scenarios {
  set_time_limit(120s)
  table = each("expiries", "allowances")
  ending = each("\n", "\r\n")
  first = down_until("03 08:00")
  with_files(daily_example_outages, bundles_header + surf_and_araw, () => {
    write_last_run(rows_of("expiries", first), rows_of("allowances", first))
    whole = output_for("{first} --csv {table}").replace("\n", ending)
    var line = 1
    for size, byte in whole.bytes {
      if size == 0 or whole[size - 1] != '\n' {
        write_file("{table}", whole[..size])
        expect run_command("outages bundles {second_day_options()} --csv changes")
          == refused(1, "{table}: {cut_short}, on line {line}")
      }

      if byte == '\n' { line += 1 }
    }

    write_file("{table}", whole)
    expect rows_of("changes", "{first} {last_run_options}") == ""
  })
}

// Every file starts out wrong, and each step mends just the mistake that was named.
test "of several mistakes, the one that's named is always the same" with scenarios {
  surf = "091,Virac,Surf1,hours,24,500,2026-11-01 08:00,\n"
  queue = "091,Virac,Half,hours,12,,2026-11-01 09:00,\n091,Virac,Owl1,night,1,500,,Half\n"
  circle = "091,Virac,Chat1,hours,24,,,Call1\n091,Virac,Call1,hours,24,,,Chat1\n"
  resold = surf.replace(",24,", ",48,")
  expiries = expiries_header + """
    091,Owl1,2026-11-01 21:00,2026-11-02 06:00,2026-11-01 23:00,2026-11-02 23:00,480,0,0
    091,Surf1,2026-11-01 08:00,2026-11-02 08:00,2026-11-01 08:00,2026-11-02 14:00,1440,360,1
    """
  allowances = "{allowances_header}091,Surf1,2026-11-02 08:00,2026-11-02 14:00,500\n"
  run = "outages bundles {last_run_options} --csv changes"
  with_files("town,start\n", bundles_header + resold + circle + queue, () => {
    write_file("expiries", expiries)
    expect run_command(run) == refused(1, `outages: the header has no column "end", on line 1`)

    write_file("outages", outages_header)
    expect run_command(run) == refused(1, "expiries: {cut_short}, on line 3")

    // Neither of the next two is hidden by allowances that are missing, or cut short.
    write_file("expiries", "{expiries}\n")
    is_missing = each(true, false)
    if not is_missing { write_file("allowances", allowances.trim_suffix("0\n")) }
    expect run_command(run)
      == refused(1, "bundles: Chat1 never starts, since its queue is a circle, on line 3")

    write_file("bundles", bundles_header + resold + queue)
    sale = "the bundles now give 091's bundle Surf1 an old_expiry of 2026-11-03 08:00"
    expect run_command(run) == refused(1, "expiries: {sale}, on line 3")

    write_file("bundles", bundles_header + surf + queue)
    expect run_command(run)
      == if is_missing {
        refused(2, `"allowances": no such file or folder`)
      } else {
        refused(1, "allowances: {cut_short}, on line 2")
      }

    write_file("allowances", allowances_header)
    count = "restored_days is 1, but 091's bundle Surf1 has 0 allowance rows"
    expect run_command(run) == refused(1, "expiries: {count}, on line 3")

    write_file("allowances", allowances)
    nights = "091's bundle Owl1 would get more allowances than the nights that it lost"
    expect run_command(run) == refused(1, "expiries: {nights}, on line 2")
  })
}
