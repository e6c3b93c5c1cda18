import ./model

// Reads a line that has its ending.
pub fn step_on(line: [u8]) -> Step? { read_step(Line { bytes: line, has_ending: true }) }

fn refusal(line: [u8]) -> Text {
  _ = step_on(line) catch e { return e.message }
  "accepted"
}

test "each kind of step is read" {
  expect step_on("margin 2.5") == :margin(2500)
  expect step_on("slot A1 -10 20 127.76 85.48") == :slot("A1", Area {
    x: Span { low: -10_000, high: 117_760 },
    y: Span { low: 20_000, high: 105_480 },
  })

  expect step_on("labware plate A1 14.4") == :labware("plate", "A1", 14_400)
  expect step_on("head 0 1 63 2.5")
    == :head(Footprint { left: 0, right: 1000, front: 63_000, back: 2500 })
  expect step_on("ceiling 119.5") == :ceiling(119_500)
  expect step_on("start 1 2 3") == :start(Point { x: 1000, y: 2000, z: 3000 })
  expect step_on("move -1 0.002 0") == :move(Point { x: -1000, y: 2, z: 0 })
  expect step_on("pick tips") == :pick("tips")
  expect step_on("pick tips 50.5") == :pick_tips("tips", 50_500)
  expect step_on("drop trash") == :drop("trash")
  expect step_on("dispense plate") == :dispense("plate")
  expect step_on("lid A1 7") == :lid("A1", 7000)
  expect step_on("remove_lid A1") == :remove_lid("A1")
  expect step_on("remove_lids A1") == :remove_lids("A1")
}

test "comments and extra spaces are skipped" {
  expect step_on(each("", " \t", "# move 1 2 3", "## a # b")) is none
  expect step_on(each("lid A1 7\r", "\rlid A1 7 # and a stray return\r")) == :lid("A1", 7000)
  expect step_on("\tlid   A1 7  # to keep the dust out") == :lid("A1", 7000)
}

test "a comment can hold any character but one that ends a line" {
  set_time_limit(120s)
  for c in model.all_characters() {
    if c == '\n' { continue }  // The input has already been split at these.
    expect (refusal("# a{c}lid A1 7") == "accepted") == not model.ends_a_line(c)
  }
}

test "a comment needn't be UTF-8, but can't hide a step that way" {
  // In Windows-1252, these are a micro sign and an ellipsis.
  comment = concat(["lid A1 7 # 50 ", [0xb5, 'l', 0x85], " or so"])
  expect step_on(comment) == :lid("A1", 7000)
  expect refusal(concat([comment, "\u{2028}lid A1 7"])) != "accepted"
}

test "a line that isn't a step is refused, and never skipped" {
  expect refusal("mvoe 1 2 3").starts_with("there's no step called mvoe (the steps are margin, ")
  expect refusal(each("move", "move 1 2", "move 1 2 3 4")) == "expected move X Y Z"
  expect refusal([0xff]) == "the line isn't UTF-8"
}

test "a number that's out of range, or would have to be rounded, is refused" {
  word = each("-0.001", "1000000.001", "1e999", "14.4001", "14,4", "NaN", "inf")
  expect refusal("{each("margin", "ceiling", "lid A1", "labware plate A1", "move 0 0")} {word}")
    == "expected millimeters from 0 to 1000000, with at most 3 decimals, but got {word}"
}

test "the head has four sizes, and none is negative" {
  expect refusal(each("head 1 2 3", "head 1 2 3 4 5")) == "expected head LEFT RIGHT FRONT BACK"
  expect refusal("head {each("-1 0 0 0", "0 -1 0 0", "0 0 -1 0", "0 0 0 -1")}")
    == "expected millimeters from 0 to 1000000, with at most 3 decimals, but got -1"
}

test "a ceiling has one height, which may be 0" {
  expect refusal(each("ceiling", "ceiling 150 mm")) == "expected ceiling HEIGHT"
  expect step_on("ceiling 0") == :ceiling(0)
}

test "only a pick has a length, which is above 0" {
  expect refusal(each("pick", "pick tips 50 1")) == "expected pick LABWARE [LENGTH]"
  expect refusal("drop trash 50") == "expected drop LABWARE"
  expect refusal("dispense plate 50") == "expected dispense LABWARE"
  expect refusal("pick tips {each("0", "-1", "0.0001")}").contains("from 0.001 to 1000000,")
}

test "a slot has a size, and ends within range" {
  expect refusal("slot A1 -1000000 -1000000 2000000 2000000") == "accepted"
  expect refusal("slot A1 0 0 0 10").contains("from 0.001 to 1000000,")
  expect refusal("slot A1 0 999999 10 2").contains("from 0.001 to 1,")
}
