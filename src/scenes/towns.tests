// Which towns are the same, and the warnings about those that are in just one file.
import server/scenarios { CommandResult, run_command }
import ../main { example_bundles, example_outages, example_report, rows_of, with_files }
import ../samples { bundles_header, outages_header }
import ./fixtures { virac_outage }

test "a town with outages and no customers gets a warning" with scenarios {
  with_files(
    "{example_outages}Virak Town,2026-11-01 10:00,2026-11-01 11:00\n",
    example_bundles,
    () => {
      expect run_command("outages bundles") == CommandResult {
        stdout: example_report,
        stderr: "extend-bundles: warning: \"Virak Town\" has outages but no customers\n",
      }
    },
  )
}

test "a town with customers and no outages gets a warning, and the results stay" with scenarios {
  bundles = """
    091,Virac,Surf1,hours,24,500,2026-11-01 08:00,
    092,Virak,Surf1,hours,24,500,2026-11-01 08:00,
    092,Virak,Chat1,hours,24,,,Surf1
    093,VIRAK,Surf1,hours,24,500,2026-11-01 08:00,
    """
  notices = """
    customer,notice
    091,"Sorry for the outage in Virac. Surf1 gets 6h back and lasts until 2 Nov 14:00, with 500 MB a day for 1 extra day."
    092,"No outage in Virak cost you bundle time, so your expiry stays the same."
    093,"No outage in VIRAK cost you bundle time, so your expiry stays the same."
    """
  with_files(virac_outage, bundles_header + bundles, () => {
    expect run_command("outages bundles --csv notices") == CommandResult {
      stdout: "{notices}\n",
      stderr: "extend-bundles: warning: Virak has 2 customers but no outages\n",
    }
  })
}

test "towns with no outages come last, spelled and ordered as they first appear" with scenarios {
  bundles = """
    091,San Jose,A,hours,1,,2026-11-01 08:00,
    092,Parañaque,A,hours,1,,2026-11-01 08:00,
    093,SAN  JOSE\u{200b},A,hours,1,,2026-11-01 08:00,
    094,Paranaque,A,hours,1,,2026-11-01 08:00,
    092,PARAÑAQUE,B,hours,1,,,A
    """
  warnings = """
    extend-bundles: warning: Virac has outages but no customers
    extend-bundles: warning: San Jose has 2 customers but no outages
    extend-bundles: warning: Parañaque has 1 customer but no outages
    extend-bundles: warning: Paranaque has 1 customer but no outages
    """
  with_files(virac_outage, bundles_header + bundles, () => {
    expect run_command("outages bundles").stderr == "{warnings}\n"
  })
}

test "towns match beyond ASCII, and each that matches nobody is warned of" with scenarios {
  outages = """
    town,start,end
    Baras,2026-11-01 09:00,2026-11-01 09:05
    parañaque,2026-11-01 09:00,2026-11-01 09:10
    Paranaque,2026-11-01 09:00,2026-11-01 09:20
    """
  bundles = """
    0917,PARAN\u{303}AQUE,A,hours,2,,2026-11-01 08:00,
    0917,Parañaque\u{a0},B,hours,2,,,A
    """
  notice = "Sorry for the outage in PARAN\u{303}AQUE. A gets 10m back and lasts until 1 Nov 10:10. "
    + "B now starts 1 Nov 10:10 and lasts until 1 Nov 12:10."
  with_files(outages, bundles_header + bundles, () => {
    expect run_command("outages bundles --csv notices") == CommandResult {
      stdout: "customer,notice\n0917,{notice}\n",
      stderr: "extend-bundles: warning: Baras has outages but no customers\n"
        + "extend-bundles: warning: Paranaque has outages but no customers\n",
    }
  })
}

test "a town is the same with a doubled space or an invisible character" with scenarios {
  town = each("San  Jose", "San\u{a0}Jose", "San Jose\u{200b}")
  bundles = """
    0917,San Jose,A,hours,2,,2026-11-01 08:00,
    0918,{town},A,hours,2,,2026-11-01 08:00,
    """
  with_files(
    "{outages_header}San Jose,2026-11-01 09:00,2026-11-01 09:10\n",
    bundles_header + bundles,
    () => {
      expect run_command("outages bundles --csv notices").stdout.ends_with(
        "0918,Sorry for the outage in {town}. A gets 10m back and lasts until 1 Nov 10:10.\n"
      )
    },
  )
}

test "a province column is ignored, so towns of the same name are one" with scenarios {
  outages = """
    \u{feff}Start,End,Town,Province
    2026-11-01T14:00,2026-11-01T20:00,San Andres,Catanduanes
    2026-11-01T09:00,2026-11-01T10:00,San Jose,Camarines Sur
    """
  bundles = """
    \u{feff}{bundles_header.trim()},province
    091,SAN  ANDRES,Surf1,hours,24,500,2026-11-01 08:00,,Catanduanes
    092,San Andres,Araw1,midnight,1,300,2026-11-01 08:00,,Romblon
    """
  allowances = """
    091,Surf1,2026-11-02 08:00,2026-11-02 14:00,500
    092,Araw1,2026-11-02 00:00,2026-11-03 00:00,300
    """
  warning = "extend-bundles: warning: \"San Jose\" has outages but no customers\n"
  with_files(outages.replace("\n", "\r\n"), bundles.replace("\n", "\r\n"), () => {
    expect rows_of("allowances", "", warning) == "{allowances}\n"
  })
}
