fn shown(leaves: [Numbering]) -> Text {
  marks(leaves).map(mark => mark?.label() else "-").join(" ")
}

fn restart(style: Style, first: FirstNumber = 1) -> Numbering {
  :restarts(Restart { style, first })
}

expect shown([]) == ""
expect shown([:continues, :continues]) == "1 2 3 4"
expect shown([:unnumbered, :continues, :unnumbered, :continues]) == "- - 1 2 - - 3 4"
expect shown([restart(:roman), :continues, restart(:arabic), :continues]) == "i ii iii iv 1 2 3 4"
expect shown([restart(:folio, 9), :unnumbered, :continues]) == "9r 9v - - 10r 10v"
expect shown([restart(:arabic, 100_000), :continues]) == "100000 100001 100002 100003"

// The highest number is that of the last of 10,000 pages, after a restart at 100,000.
test "every Roman numeral that a book can have is spelled digit by digit" {
  units = ["", "i", "ii", "iii", "iv", "v", "vi", "vii", "viii", "ix"]
  tens = ["", "x", "xx", "xxx", "xl", "l", "lx", "lxx", "lxxx", "xc"]
  hundreds = ["", "c", "cc", "ccc", "cd", "d", "dc", "dcc", "dccc", "cm"]
  for n in 1..110_000 {
    thousands = "m".repeat(n / 1000)
    expect roman(n) == "{thousands}{hundreds[n / 100 % 10]}{tens[n / 10 % 10]}{units[n % 10]}"
  }
}
