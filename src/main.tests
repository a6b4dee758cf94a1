// These tests run the real main on a simulated machine.
import shlex
import server/scenarios { CommandResult, run_command }

fn run_tool(arguments: [Str]) -> CommandResult {
  var outcome = CommandResult {}
  scenarios.run(main, autostart: false, () => { outcome = run_command(shlex.join(arguments)) })
  outcome
}

// These four take what's printed without its last line break.
fn expect_prints(arguments: [Str], output: Str) {
  expect run_tool(arguments) == CommandResult { stdout: "{output}\n" }
}

fn expect_refused(arguments: [Str], message: Str) {
  expect run_tool(arguments) == CommandResult { exit_code: 2, stderr: "blazon: {message}\n" }
}

fn expect_same(first: Str, second: Str, wording: Str) {
  expect_prints(["compare", first, second], "Same shield: {wording}")
}

fn expect_different(first: Str, second: Str, output: Str) {
  expect run_tool(["compare", first, second])
    == CommandResult { exit_code: 1, stdout: "{output}\n" }
}

test "standard prints just the wording" with scenarios {
  expect_prints(["standard", "per cross or and vert"], "Quarterly Or and Vert")
}

test "a refusal goes to standard error, and exits with 2" with scenarios {
  expect_refused(["standard", "Per pale"], "at the end: expected a color")
}

test "explain prints the spec's example" with scenarios {
  expect_prints(["explain", "Azure, on a bend Or three mullets of the field"], """
    English:  A blue shield with a gold diagonal band bearing three blue stars.
    Standard: Azure, on a bend Or three mullets Azure
    Filled in:
    - three mullets: in bend, the usual arrangement here
    - of the field: Azure
    """)
}

test "compare exits with 0 for a match, 1 for a difference and 2 for a refusal" with scenarios {
  expect_same("Or, a lion Gules", "or a lion ramp. gu.", "Or, a lion rampant Gules")
  expect_different(
    "Or a fess gu.",
    "Or a fess vt.",
    """
      First:  Or, a fess Gules
      Second: Or, a fess Vert
      1 difference:
      - main figure, color: Gules (red) vs. Vert (green)
      """,
  )
  expect_refused(
    ["compare", "Or", "Or, a fess"],
    `second blazon, column 5, at "a fess": this is never given a color`,
  )
  expect run_tool(["compare", "Or"]).exit_code == 2
}

test "words lists the vocabulary" with scenarios {
  lines = run_tool(["words"]).stdout.lines().map(line => line.words().list().join(" "))
  expect lines.first() == "Colors"
  expect lines.has("mullet star (also: molet, molets)")
  expect lines.has("az azure")
  for phrase in ["party", "parted", "upon", "&", "all within"] {
    expect lines.any(line => line.contains(phrase))
  }
}

test "emblems before a figure in base lie in chief" with scenarios {
  expect_same(
    "Or, a fess between two roses and a rose in base Gules",
    "Or, a fess between three roses Gules",
    "Or, a fess between three roses Gules",
  )
  expect_prints(
    [
      "standard",
      "Az. on a chev. betw. two mullets or, and a crescent in base ar. as many roses gu.",
    ],
    "Azure, on a chevron Or two roses Gules, in chief two mullets Or, in base a crescent Argent",
  )
  expect_different(
    "Or, a bend between a rose and, in base, a heart Gules",
    "Or, a bend Gules, in chief a rose Vert, in base a heart Gules",
    """
      First:  Or, a bend Gules, in chief a rose Gules, in base a heart Gules
      Second: Or, a bend Gules, in chief a rose Vert, in base a heart Gules
      1 difference:
      - in chief, color: Gules (red) vs. Vert (green)
      """,
  )
}

test "patterned coats are compared" with scenarios {
  expect_same(
    "Barry of six wavy, ar. and az. in chief three torteaux",
    "Barry wavy Argent, and Azure, three roundels Gules in chief",
    "Barry wavy of six Argent and Azure, in chief three roundels Gules",
  )
  expect_different(
    "Barry of ten Argent and Azure, a fess chequy Or and Gules",
    "Paly Argent and Azure, a fess Gules",
    """
      First:  Barry of ten Argent and Azure, a fess checky Or and Gules
      Second: Paly of six Argent and Azure, a fess Gules
      3 differences:
      - field, division: barry vs. paly
      - field, pieces: ten vs. six
      - main figure, color: checky Or and Gules vs. Gules (red)
      """,
  )
  expect_refused(
    ["standard", "Azure, a lion barry of nine Argent and Gules"],
    `column 15, at "barry of nine Argent and Gules": `
      + "barry needs an even number of pieces, and at least 4",
  )
}

test "strewn coats are compared" with scenarios {
  expect_different(
    "Az. billety, on a bend or three roses of the field",
    "Azure, crusilly Argent, over all on a bend Or three roses Azure",
    """
      First:  Azure semy of billets Or, on a bend Or three roses Azure
      Second: Azure semy of crosses crosslet Argent, on a bend Or three roses Azure
      2 differences:
      - strewn emblems, figure: billet (upright rectangle) vs. cross crosslet (crossed cross)
      - strewn emblems, color: Or (gold) vs. Argent (silver)
      """,
  )
}

test "only a band that's named after a bordure lies over it" with scenarios {
  expect_same(
    "Barry Or and Azure, over all a lion Gules, all within a bordure Sable",
    "Barry Or and Azure, a bordure Sable, over all a lion Gules",
    "Barry of six Or and Azure, a lion rampant Gules, a bordure Sable",
  )
  expect_different(
    "Or, over all a bend Gules, on a bordure Sable eight bezants",
    "Or, on a bordure Sable eight bezants, over all a bend Gules",
    """
      First:  Or, a bend Gules, on a bordure Sable eight roundels Or
      Second: Or, on a bordure Sable eight roundels Or, over all a bend Gules
      2 differences:
      - main figure: a bend Gules vs. nothing
      - over all: nothing vs. a bend Gules
      """,
  )
}

test "two bands around a fess or a bend lie in chief and in base" with scenarios {
  expect_same(
    "Or, a fess between two chevronels Gules",
    "Or, a fess between a chevronel in chief and a chevronel in base Gules",
    "Or, a fess between two chevronels Gules",
  )
  expect_different(
    "Or, a bend between two bendlets Gules",
    "Or, a bend Gules, in chief a bendlet Gules, in base a bendlet Vert",
    """
      First:  Or, a bend between two bendlets Gules
      Second: Or, a bend Gules, in chief a bendlet Gules, in base a bendlet Vert
      1 difference:
      - in base, color: Gules (red) vs. Vert (green)
      """,
  )
}

test "counterchanged coats are compared" with scenarios {
  expect_same(
    "Per chevron Sable and Argent, in chief two roses of the second, in base a rose of the first",
    "Per chev. sa. and ar. three roses counterchanged",
    "Per chevron Sable and Argent, three roses counterchanged",
  )
}

test "claws and tongues are compared" with scenarios {
  expect_same(
    "Or, a lion ramp. gu., langued and armed az., a chief of the last",
    "Or, a lion Gules armed Azure, langued of the third, a chief Azure",
    "Or, a lion rampant Gules armed and langued Azure, a chief Azure",
  )
  expect_different(
    "Gules, three leopards Or armed and langued Azure",
    "Gules, three leopards Or",
    """
      First:  Gules, three lions passant guardant Or armed and langued Azure
      Second: Gules, three lions passant guardant Or
      2 differences:
      - main figure, claws: Azure (blue) vs. Or (gold)
      - main figure, tongue: Azure (blue) vs. Or (gold)
      """,
  )
}

test "a beast's color stands for the parts that share it" with scenarios {
  expect_different(
    "Azure, a lion Or armed of the same langued Gules",
    "Azure, a lion Argent langued Gules",
    """
      First:  Azure, a lion rampant Or langued Gules
      Second: Azure, a lion rampant Argent langued Gules
      1 difference:
      - main figure, color: Or (gold) vs. Argent (silver)
      """,
  )
}

test "explain lists a pattern's usual pieces and a named roundel's color" with scenarios {
  expect_prints(["explain", "Gyronny Or and Sable, on a chief Gules two plates"], """
    English:  A shield patterned in eight wedges that meet in the middle, alternately gold and black. It has a red top band bearing two silver discs.
    Standard: Gyronny of eight Or and Sable, on a chief Gules two roundels Argent
    Filled in:
    - Gyronny: of eight pieces, the usual number
    - two plates: two roundels
    - two plates: always Argent
    - two plates: in fess, the usual arrangement here
    """)
}

test "rows that don't add up are refused" with scenarios {
  expect_refused(
    ["standard", "Azure, six lions Or, three, two and two"],
    `column 22, at "three, two and two": these rows add up to 7, but there are 6 emblems`,
  )
}

test "over all isn't a second place" with scenarios {
  expect_prints(
    ["standard", "Or, a rose Gules, in base and over all a bend Vert"],
    "Or, in base a rose Gules, over all a bend Vert",
  )
}

test "a pattern's stated pieces are a count for as many, even after a bare number" with scenarios {
  expect_prints(
    [
      "standard",
      "Or, two roses in chief and one in base barry of eight Argent and Vert, on a chief Azure as many bezants",
    ],
    "Or, three roses barry of eight Argent and Vert, on a chief Azure eight roundels Or",
  )
}

test "a pair of bands counts as in pale against emblems" with scenarios {
  expect_different(
    "Or, a fess between two bars Gules",
    "Or, a fess between three roses Gules",
    """
      First:  Or, a fess between two bars Gules
      Second: Or, a fess between three roses Gules
      3 differences:
      - around the main figure, figure: bar (horizontal stripe) vs. rose
      - around the main figure, count: two vs. three
      - around the main figure, arrangement: in pale vs. two and one
      """,
  )
}

test "two emblems keep their arrangement against other emblems" with scenarios {
  expect_different(
    "Or, a fess between two roses in fess Gules",
    "Or, a fess between two hearts Gules",
    """
      First:  Or, a fess between two roses in fess Gules
      Second: Or, a fess between two hearts Gules
      2 differences:
      - around the main figure, figure: rose vs. heart
      - around the main figure, arrangement: in fess vs. in pale
      """,
  )
}

test "a band inside a bordure is paired with one that's over another figure" with scenarios {
  expect_different(
    "Or, a bend Gules, a bordure Sable",
    "Or, a lion Azure, a bordure Sable, over all a bend Gules",
    """
      First:  Or, a bend Gules, a bordure Sable
      Second: Or, a lion rampant Azure, a bordure Sable, over all a bend Gules
      1 difference:
      - main figure: nothing vs. a lion rampant Azure
      """,
  )
}

test "a bare number's beasts can be armed if each row has its own color" with scenarios {
  expect_prints(
    ["standard", "Or, two lions in chief Gules and one in base Vert armed Or"],
    "Or, in chief two lions rampant Gules, in base a lion rampant Vert armed Or",
  )
}
