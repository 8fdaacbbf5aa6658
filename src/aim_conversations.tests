// Whole conversations about `aim`, with seed 7.
import ./screen { reply, session_after, solution_of_seed_7 }
import ./session { Session }

const name_tuck = "name tuck = flop jig flop' jig'"
const name_swap = "name swap = flop zip'"

test "an aimed lesson is done as one line of moves, and undone as one" {
  var session = session_after(7, [name_tuck])
  expect reply(edit session, "aim tuck 8") == """
    To fix sleeve 8:
      set up:   flop waggle'
      trick:    tuck
      put back: waggle flop'
    It moves arms 1>4>8>1, then turns cuffs 1 and 8.
    Watch where it takes the arms that matter:
      sleeve  |1|  |2|  |3|  |4|  |5|  |6|  |7|  |8|
      now      .    .    .   #8#   .    .    .    .
      flop     .    .    .   #8#   .    .    .    .
      waggle'  .    .    .    .    .    .   #8#   .
      tuck    #8#   .    .    .    .    .    .    .
      waggle  #8#   .    .    .    .    .    .    .
      flop'    .    .    .    .    .    .    .   *8*
    Type "do" to do it, or "name NAME" to keep it as a trick.
    """
  expect reply(edit session, "do") == """
      sleeve |1|  |2|  |3|  |4|  |5|  |6|  |7|  |8|
      cuff   |_|  ###  |_|  |_|  |_|  |_|  |_|  |_|
      arm     3    4    1    2    6    7    5   *8*   1 of 8 done
    """
  expect reply(edit session, "undo") == """
    Took back flop waggle' tuck waggle flop'.
      sleeve |1|  |2|  |3|  |4|  |5|  |6|  |7|  |8|
      cuff   |_|  ###  |_|  ###  |_|  |_|  |_|  ###
      arm     2    4    1    8    6    7    5    3    0 of 8 done
    """
}

test "with no set-up, only the trick is shown" {
  var session = session_after(7, [name_tuck, name_swap, "zip4' waggle3'"])
  expect reply(edit session, "aim swap") == """
    To fix sleeve 8 and keep sleeves 2 and 3:
      trick:    swap2
    It moves no arms, and turns cuffs 7 and 8.
    Watch where it takes the arms that matter:
      sleeve |1|  |2|  |3|  |4|  |5|  |6|  |7|  |8|
      now     .   *2*  *3*   .    .    .    .   #8#
      swap2   .   *2*  *3*   .    .    .    .   *8*
    Type "do" to do it, or "name NAME" to keep it as a trick.
    """
  expect reply(edit session, "do") == """
      sleeve |1|  |2|  |3|  |4|  |5|  |6|  |7|  |8|
      cuff   ###  |_|  |_|  ###  |_|  ###  ###  |_|
      arm     5   *2*  *3*   7    4    1    6   *8*   3 of 8 done
    """
}

test "with no name, the trick with the shortest set-up is chosen" {
  var session = session_after(7, [name_tuck, name_swap, "zip4' waggle3' jig2' flop' jig2"])
  expect reply(edit session, "aim") == """
    To fix sleeve 4 and keep sleeves 1, 2 and 3:
      set up:   waggle'
      trick:    swap'
      put back: waggle
    It moves arms 4>6>4, then turns cuff 6.
    Watch where it takes the arms that matter:
      sleeve  |1|  |2|  |3|  |4|  |5|  |6|  |7|  |8|
      now     *1*  *2*  *3*   .    .    4    .    .
      waggle' *1*  *2*   .   #3#   .    .    .    4
      swap'   *1*  *2*   .   #3#   .    .    4    .
      waggle  *1*  *2*  *3*  *4*   .    .    .    .
    Type "do" to do it, or "name NAME" to keep it as a trick.
    """
  expect reply(edit session, "aim 7") == """
    To fix sleeve 7 and keep sleeves 1, 2 and 3:
      set up:   zip3' waggle'
      trick:    tuck'
      put back: waggle zip3
    It moves arms 4>7>8>4, then turns cuffs 4 and 7.
    Watch where it takes the arms that matter:
      sleeve  |1|  |2|  |3|  |4|  |5|  |6|  |7|  |8|
      now     *1*  *2*  *3*  #7#   .    .    .    .
      zip3'    .    .   *3*  #7#   1    .    .   #2#
      waggle'  .    .   #2#  #3#   1    .   #7#   .
      tuck'    .    7   #2#  #3#   1    .    .    .
      waggle   .    7   *3*   .    1    .    .   #2#
      zip3    *1*  *2*  *3*   .    .    .   *7*   .
    Type "do" to do it, or "name NAME" to keep it as a trick.
    """
  expect reply(edit session, "aim 8") == """
    To fix sleeve 8 and keep sleeves 1, 2 and 3:
      set up:   zip
      trick:    swap
      put back: zip'
    It moves arms 5>8>5, then turns cuff 8.
    Watch where it takes the arms that matter:
      sleeve |1|  |2|  |3|  |4|  |5|  |6|  |7|  |8|
      now    *1*  *2*  *3*   .   #8#   .    .    .
      zip     .   #1#  *3*   .    2    .    .   #8#
      swap    .   #1#  *3*   .    2    .    8    .
      zip'   *1*  *2*  *3*   .    .    .    .   *8*
    Type "do" to do it, or "name NAME" to keep it as a trick.
    """
}

test "an aim that no set-up can do leaves the last lesson ready" {
  var session = session_after(7, [name_tuck, name_swap, "zip4' waggle3'"])
  expect reply(edit session, "aim tuck 6") == """
    To fix sleeve 6 and keep sleeves 2 and 3:
      set up:   jig
      trick:    tuck
      put back: jig'
    It moves arms 1>7>6>1, and turns no cuffs.
    Watch where it takes the arms that matter:
      sleeve |1|  |2|  |3|  |4|  |5|  |6|  |7|  |8|
      now     .   *2*  *3*   .    .    .    6    .
      jig     .   #6#   2    .    .    3    .    .
      tuck    .    .    2    .    .    3    6    .
      jig'    .   *2*  *3*   .    .   *6*   .    .
    Type "do" to do it, or "name NAME" to keep it as a trick.
    """
  expect reply(edit session, "aim tuck 8")
    == `No set-up can do that from here. Try another trick, or "teach".`
  expect reply(edit session, "do") == """
      sleeve |1|  |2|  |3|  |4|  |5|  |6|  |7|  |8|
      cuff   ###  |_|  |_|  ###  |_|  |_|  ###  ###
      arm     1   *2*  *3*   7    4   *6*   5    8    3 of 8 done
    """
}

test "aimed tricks finish a muddle" {
  var session =
    session_after(7, [name_tuck, name_swap, "zip4' waggle3' jig2' flop' jig2 zip' tuck swap"])
  expect reply(edit session, "aim swap 7") == """
    To fix sleeve 7 and keep sleeves 1, 2, 3, 5 and 8:
      set up:   jig' waggle'
      trick:    swap'
      put back: waggle jig
    It moves arms 4>7>4, then turns cuff 7.
    Watch where it takes the arms that matter:
      sleeve  |1|  |2|  |3|  |4|  |5|  |6|  |7|  |8|
      now     *1*  *2*  *3*  #7#  *5*   .    .   *8*
      jig'    *1*   3    .   #7#  *5*   .   #2#  *8*
      waggle' *1*   3    8    .   *5*  #2#  #7#   .
      swap'   *1*   3    8    .   *5*  #2#   .    7
      waggle  *1*   3    .    .   *5*   7   #2#  *8*
      jig     *1*  *2*  *3*   .   *5*   .   *7*  *8*
    Type "do" to do it, or "name NAME" to keep it as a trick.
    """
  expect reply(edit session, "do") == """
      sleeve |1|  |2|  |3|  |4|  |5|  |6|  |7|  |8|
      cuff   |_|  |_|  |_|  ###  |_|  |_|  |_|  |_|
      arm    *1*  *2*  *3*   6   *5*   4   *7*  *8*   6 of 8 done
    """
  expect reply(edit session, "aim tuck")
    == `No set-up can do that from here. Try another trick, or "teach".`
  expect reply(edit session, "aim") == """
    To fix sleeve 4 and keep sleeves 1, 2, 3, 5, 7 and 8:
      set up:   waggle'
      trick:    swap'
      put back: waggle
    It moves arms 4>6>4, then turns cuff 6.
    Watch where it takes the arms that matter:
      sleeve  |1|  |2|  |3|  |4|  |5|  |6|  |7|  |8|
      now     *1*  *2*  *3*   .   *5*   4   *7*  *8*
      waggle' *1*  *2*   8   #3#  *5*   7    .    4
      swap'   *1*  *2*   8   #3#  *5*   7    4    .
      waggle  *1*  *2*  *3*  *4*  *5*   .   *7*  *8*
    Type "do" to do it, or "name NAME" to keep it as a trick.
    """
  expect reply(edit session, "do") == """
                           .--------.
                          /  ^    ^  \\
                          \\   \\__/   /
              .----.----.--'-.-oo-.-'--.----.----.
      sleeve |1|  |2|  |3|  |4|  |5|  |6|  |7|  |8|
      cuff   |_|  |_|  |_|  |_|  |_|  |_|  |_|  |_|
      arm    *1*  *2*  *3*  *4*  *5*  *6*  *7*  *8*   8 of 8 done
             _)   _)   _)   _)    (_   (_   (_   (_
    Eight sleeves, all right! You did it in 16 moves.
    Type "muddle" for another, or "quit".
    """
  expect reply(edit session, "aim") == `Every sleeve is done. Type "muddle" for more.`
  expect reply(edit session, "aim swap 3") == "Sleeve 3 is already done."
}

test "an aimed lesson is named and forgotten like any latest moves" {
  var session = session_after(7, [name_tuck])
  expect reply(edit session, "aim tuck 4") == """
    To fix sleeve 4:
      set up:   waggle'
      trick:    tuck
      put back: waggle
    It moves arms 1>2>4>1, then turns cuffs 2 and 4.
    Watch where it takes the arms that matter:
      sleeve  |1|  |2|  |3|  |4|  |5|  |6|  |7|  |8|
      now      .   #4#   .    .    .    .    .    .
      waggle'  .   #4#   .    .    .    .    .    .
      tuck     .    .    .    .    .    .    4    .
      waggle   .    .    .   *4*   .    .    .    .
    Type "do" to do it, or "name NAME" to keep it as a trick.
    """
  expect reply(edit session, "name hem") == """
    The octopus has learned a trick.
      hem = waggle' tuck waggle
             moves arms 1>2>4>1, then turns cuffs 2 and 4
    """
  expect reply(edit session, "forget tuck") == `"tuck" is part of "hem", so forget that first.`
  expect reply(edit session, "forget hem") == `The octopus has forgotten "hem".`
  expect reply(edit session, "forget tuck") == `The octopus has forgotten "tuck".`
  expect reply(edit session, "do") == "There are no moves to go by yet. Try some first."
}

test "refusals come in order, and a wriggle can be aimed by name" {
  var session = session_after(7, ["zip4' waggle3'"])
  expect reply(edit session, "aim") == "There are no tricks to aim yet. Name one first."
  expect reply(edit session, "aim 1") == "There are no tricks to aim yet. Name one first."
  expect reply(edit session, "aim 2") == "Sleeve 2 is already done."
  expect reply(edit session, "aim nope 2")
    == `The octopus doesn't know "nope". Type "look" or "help".`
  expect reply(edit session, "aim nope 9") == "The sleeves are numbered from 1 to 8."
  expect reply(edit session, "aim 0") == "The sleeves are numbered from 1 to 8."
  expect reply(edit session, "aim jig2") == `Write that as "aim [NAME] [SLEEVE]".`
  expect reply(edit session, "aim 4 jig") == `Write that as "aim [NAME] [SLEEVE]".`
  expect reply(edit session, "aim jig 1 2") == `Write that as "aim [NAME] [SLEEVE]".`
  expect reply(edit session, "name aim = jig")
    == `"aim" can't name a trick. Use a to z and hyphens, and not a command.`
  expect reply(edit session, "AIM Flop 1") == """
    To fix sleeve 1 and keep sleeves 2 and 3:
      set up:   jig2'
      trick:    flop'
      put back: jig2
    It moves arms 1>8>5>6>1, then turns cuffs 1 and 8.
    Watch where it takes the arms that matter:
      sleeve |1|  |2|  |3|  |4|  |5|  |6|  |7|  |8|
      now     .   *2*  *3*   .    .   #1#   .    .
      jig2'   .   #1#   .    .    .   #2#  #3#   .
      flop'  *1*   .    .    .    .   #2#  #3#   .
      jig2   *1*  *2*  *3*   .    .    .    .    .
    Type "do" to do it, or "name NAME" to keep it as a trick.
    """
}

test "a move that's the same both ways is set up forwards, and put back backwards" {
  var session = Session.new(7)
  expect session.respond("aim flop 2")[1..4]
    == ["  set up:   jig4", "  trick:    flop", "  put back: jig4'"]
}

test "a won game is reported after an unknown name, and before the lack of tricks" {
  var session = session_after(7, [solution_of_seed_7])
  expect reply(edit session, "aim hop") == `The octopus doesn't know "hop". Type "look" or "help".`
  expect reply(edit session, each("aim", "aim jig"))
    == `Every sleeve is done. Type "muddle" for more.`
}
