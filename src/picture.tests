import ./arrangement { cycle, dressed }

test "the picture shows each sleeve's arm and cuff, and which are done" {
  expect octopus(cycle([0, 3, 5], [3, 7])).join("\n") == """
                           .--------.
                          /  o    o  \\
                          \\   ----   /
              .----.----.--'-.-oo-.-'--.----.----.
      sleeve |1|  |2|  |3|  |4|  |5|  |6|  |7|  |8|
      cuff   |_|  |_|  |_|  ###  |_|  |_|  |_|  ###
      arm     6   *2*  *3*   1   *5*   4   *7*   8    4 of 8 done
             _)   _)   _)   _)    (_   (_   (_   (_
    """
}

test "only a dressed octopus beams" {
  expect octopus(dressed())[1].contains("^    ^")
  expect not octopus(cycle([], [0]))[1].contains("^")
}
