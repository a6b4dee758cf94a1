// These tests run the real main on a simulated machine.
import server/scenarios { CommandResult, run_command }

fn with_tool(scene: fn()) { scenarios.run(main, autostart: false, scene) }

test "standard prints just the wording" with scenarios {
  with_tool(() => {
    expect run_command("standard 'per cross or and vert'")
      == CommandResult { stdout: "Quarterly Or and Vert\n" }
  })
}

test "a refusal goes to standard error, and exits with 2" with scenarios {
  with_tool(() => {
    expect run_command("standard 'Per pale'")
      == CommandResult { exit_code: 2, stderr: "blazon: at the end: expected a color\n" }
  })
}

test "explain prints the spec's example" with scenarios {
  with_tool(() => {
    stdout = """
      English:  A blue shield with a gold diagonal band bearing three blue stars.
      Standard: Azure, on a bend Or three mullets Azure
      Filled in:
      - three mullets: in bend, the usual arrangement here
      - of the field: Azure

      """
    expect run_command("explain 'Azure, on a bend Or three mullets of the field'")
      == CommandResult { stdout }
  })
}

test "compare exits with 0 for a match, 1 for a difference and 2 for a refusal" with scenarios {
  with_tool(() => {
    expect run_command("compare 'Or, a lion Gules' 'or a lion ramp. gu.'")
      == CommandResult { stdout: "Same shield: Or, a lion rampant Gules\n" }

    stdout = """
      First:  Or, a fess Gules
      Second: Or, a fess Vert
      1 difference:
      - main figure, color: Gules (red) vs. Vert (green)

      """
    expect run_command("compare 'Or a fess gu.' 'Or a fess vt.'")
      == CommandResult { exit_code: 1, stdout }

    stderr = "blazon: second blazon, column 5, at \"a fess\": this is never given a color\n"
    expect run_command("compare Or 'Or, a fess'") == CommandResult { exit_code: 2, stderr }
    expect run_command("compare Or").exit_code == 2
  })
}

test "words lists the vocabulary" with scenarios {
  with_tool(() => {
    lines = run_command("words").stdout.lines().map(line => line.words().list().join(" "))
    expect lines.first() == "Colors"
    expect lines.has("mullet star (also: molet, molets)")
    expect lines.has("az azure")
    for phrase in ["party", "parted", "upon", "&", "all within"] {
      expect lines.any(line => line.contains(phrase))
    }
  })
}

test "emblems before a figure in base lie in chief" with scenarios {
  with_tool(() => {
    expect run_command(
      "compare 'Or, a fess between two roses and a rose in base Gules' "
        + "'Or, a fess between three roses Gules'"
    ) == CommandResult { stdout: "Same shield: Or, a fess between three roses Gules\n" }

    expect run_command(
      "standard 'Az. on a chev. betw. two mullets or, and a crescent in base ar. as many roses gu.'"
    )
      == CommandResult {
        stdout: "Azure, on a chevron Or two roses Gules, in chief two mullets Or, in base a crescent Argent\n",
      }

    stdout = """
      First:  Or, a bend Gules, in chief a rose Gules, in base a heart Gules
      Second: Or, a bend Gules, in chief a rose Vert, in base a heart Gules
      1 difference:
      - in chief, color: Gules (red) vs. Vert (green)

      """
    expect run_command(
      "compare 'Or, a bend between a rose and, in base, a heart Gules' "
        + "'Or, a bend Gules, in chief a rose Vert, in base a heart Gules'"
    ) == CommandResult { exit_code: 1, stdout }
  })
}

test "patterned coats are compared" with scenarios {
  with_tool(() => {
    expect run_command(
      "compare 'Barry of six wavy, ar. and az. in chief three torteaux' "
        + "'Barry wavy Argent, and Azure, three roundels Gules in chief'"
    )
      == CommandResult {
        stdout: "Same shield: Barry wavy of six Argent and Azure, in chief three roundels Gules\n",
      }

    stdout = """
      First:  Barry of ten Argent and Azure, a fess checky Or and Gules
      Second: Paly of six Argent and Azure, a fess Gules
      3 differences:
      - field, division: barry vs. paly
      - field, pieces: ten vs. six
      - main figure, color: checky Or and Gules vs. Gules (red)

      """
    expect run_command(
      "compare 'Barry of ten Argent and Azure, a fess chequy Or and Gules' "
        + "'Paly Argent and Azure, a fess Gules'"
    ) == CommandResult { exit_code: 1, stdout }

    stderr = `blazon: column 15, at "barry of nine Argent and Gules": `
      + "barry needs an even number of pieces, and at least 4\n"
    expect run_command("standard 'Azure, a lion barry of nine Argent and Gules'")
      == CommandResult { exit_code: 2, stderr }
  })
}

test "strewn coats are compared" with scenarios {
  with_tool(() => {
    stdout = """
      First:  Azure semy of billets Or, on a bend Or three roses Azure
      Second: Azure semy of crosses crosslet Argent, on a bend Or three roses Azure
      2 differences:
      - strewn emblems, figure: billet (upright rectangle) vs. cross crosslet (crossed cross)
      - strewn emblems, color: Or (gold) vs. Argent (silver)

      """
    expect run_command(
      "compare 'Az. billety, on a bend or three roses of the field' "
        + "'Azure, crusilly Argent, over all on a bend Or three roses Azure'"
    ) == CommandResult { exit_code: 1, stdout }
  })
}

test "only a band that's named after a bordure lies over it" with scenarios {
  with_tool(() => {
    expect run_command(
      "compare 'Barry Or and Azure, over all a lion Gules, all within a bordure Sable' "
        + "'Barry Or and Azure, a bordure Sable, over all a lion Gules'"
    )
      == CommandResult {
        stdout: "Same shield: Barry of six Or and Azure, a lion rampant Gules, a bordure Sable\n",
      }

    stdout = """
      First:  Or, a bend Gules, on a bordure Sable eight roundels Or
      Second: Or, on a bordure Sable eight roundels Or, over all a bend Gules
      2 differences:
      - main figure: a bend Gules vs. nothing
      - over all: nothing vs. a bend Gules

      """
    expect run_command(
      "compare 'Or, over all a bend Gules, on a bordure Sable eight bezants' "
        + "'Or, on a bordure Sable eight bezants, over all a bend Gules'"
    ) == CommandResult { exit_code: 1, stdout }
  })
}

test "two bands around a fess or a bend lie in chief and in base" with scenarios {
  with_tool(() => {
    expect run_command(
      "compare 'Or, a fess between two chevronels Gules' "
        + "'Or, a fess between a chevronel in chief and a chevronel in base Gules'"
    ) == CommandResult { stdout: "Same shield: Or, a fess between two chevronels Gules\n" }

    stdout = """
      First:  Or, a bend between two bendlets Gules
      Second: Or, a bend Gules, in chief a bendlet Gules, in base a bendlet Vert
      1 difference:
      - in base, color: Gules (red) vs. Vert (green)

      """
    expect run_command(
      "compare 'Or, a bend between two bendlets Gules' "
        + "'Or, a bend Gules, in chief a bendlet Gules, in base a bendlet Vert'"
    ) == CommandResult { exit_code: 1, stdout }
  })
}

test "counterchanged coats are compared" with scenarios {
  with_tool(() => {
    expect run_command(
      "compare 'Per chevron Sable and Argent, in chief two roses of the second, in base a rose of the first' "
        + "'Per chev. sa. and ar. three roses counterchanged'"
    )
      == CommandResult {
        stdout: "Same shield: Per chevron Sable and Argent, three roses counterchanged\n",
      }
  })
}

test "claws and tongues are compared" with scenarios {
  with_tool(() => {
    expect run_command(
      "compare 'Or, a lion ramp. gu., langued and armed az., a chief of the last' "
        + "'Or, a lion Gules armed Azure, langued of the third, a chief Azure'"
    )
      == CommandResult {
        stdout: "Same shield: Or, a lion rampant Gules armed and langued Azure, a chief Azure\n",
      }

    stdout = """
      First:  Gules, three lions passant guardant Or armed and langued Azure
      Second: Gules, three lions passant guardant Or
      2 differences:
      - main figure, claws: Azure (blue) vs. Or (gold)
      - main figure, tongue: Azure (blue) vs. Or (gold)

      """
    expect run_command(
      "compare 'Gules, three leopards Or armed and langued Azure' 'Gules, three leopards Or'"
    ) == CommandResult { exit_code: 1, stdout }
  })
}

test "a beast's color stands for the parts that share it" with scenarios {
  with_tool(() => {
    stdout = """
      First:  Azure, a lion rampant Or langued Gules
      Second: Azure, a lion rampant Argent langued Gules
      1 difference:
      - main figure, color: Or (gold) vs. Argent (silver)

      """
    expect run_command(
      "compare 'Azure, a lion Or armed of the same langued Gules' "
        + "'Azure, a lion Argent langued Gules'"
    ) == CommandResult { exit_code: 1, stdout }
  })
}
