import ./sketch

// Redraws a sketch with the name of the machine that's blamed for each lost tick, or ? for none.
fn blamed(rows: [Text], usual: Int, slack: Int = 0) -> List<Text> {
  lanes_of(sketch.shift_of(rows, usual, slack)).map(lane => {
    var row = ""
    for at in 0..rows[0].size {
      row.add(match lane.first_where(loss => loss.span.has(at)) {
        some(loss) => if loss.origin is some(fault) { ["a", "b", "c"][fault.machine] } else { "?" }
        none => "."
      })
    }

    row
  })
}

test "a fault starves the machines after it, and blocks those before it" {
  expect blamed(["FFF....", "..SSS..", "....SSS"], 2) == ["aaa....", "..aaa..", "....aaa"]
  expect blamed(["....BBB", "..BBB..", "FFF...."], 2) == ["....ccc", "..ccc..", "ccc...."]
  expect blamed(["..BBB", "FFF..", "..SSS"], 2) == ["..bbb", "bbb..", "..bbb"]
}

test "a fault on the wrong side isn't blamed, however well it fits" {
  expect blamed(["..SSS", "FFF..", "..BBB"], 2) == ["..???", "bbb..", "..???"]
}

test "a fault that began with the wait, or after it, isn't blamed" {
  expect blamed(["FFF.", "SSSS"], each(0, 1), slack: 3) == ["aaa.", "????"]
  expect blamed(["BBBBBBB", "..FFF.."], 2) == ["???????", "..bbb.."]
}

test "a wait that comes too soon or too late is unexplained" {
  expect blamed(["FF......", "..S....."], 4, slack: 1)[1] == "..?....."
  expect blamed(["FF......", "...S...."], 4, slack: 1)[1] == "...a...."
  expect blamed(["FF......", "......S."], 4, slack: 1)[1] == "......a."
  expect blamed(["FF......", ".......S"], 4, slack: 1)[1] == ".......?"
}

test "a brief fault isn't blamed for all of a long wait" {
  expect blamed(["F.......", "..SSSSSS"], 2, slack: 1)[1] == "..aa????"
}

test "a second fault takes over a wait when its own effect arrives" {
  expect blamed([".FFFFF....", "FFFSSSSS..", "..SSSSSSSS"], 2, slack: 1)
    == [".aaaaa....", "bbbaaaaa..", "..bbbaaaaa"]
}

test "of two faults that fit, the nearer is blamed" {
  expect blamed(["F...........", "....S...FFFF", "...........S"], 4, slack: 3)[2] == "...........b"
  expect blamed(["F...........", "....S...FFFF", "..........S."], 4, slack: 3)[2] == "..........a."
}

test "blame doesn't pass a machine that kept running, or one that waits the other way" {
  expect blamed(["FFF....", ".......", "....SSS"], 2)[2] == "....???"
  expect blamed(["..BBB..", "FFF.SSS"], 2) == ["..bbb..", "bbb.???"]
}

test "a wait is followed as far as the trail goes" {
  loss = lanes_of(sketch.shift_of(["SSS..", "..SSS"], 2, 0))[1][0]
  expect loss.via == Span { start: 0, end: 3 } and loss.origin is none
}
