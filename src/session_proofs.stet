// What the player can count on from one command to the next.
part of session

// Typing "teach" and then "do" spoils nothing, and fixes what was asked for.
pub proof fn do_keeps_the_promise(asked: Session, wanted: Sleeve?, taught: Session, done: Session) {
  require taught.has_obeyed(asked, :teach(wanted))
  require done.has_obeyed(taught, :play_latest)

  spec before = asked.game.position.effect
  spec after = done.game.position.effect
  claim taught.accepts(:play_latest)
  claim every sleeve in all_sleeves {
    if before.is_done(sleeve) { after.is_done(sleeve) }
  }

  claim any sleeve in all_sleeves { after.is_done(sleeve) and not before.is_done(sleeve) }
  claim if wanted is some(sleeve) { after.is_done(sleeve) }
}

// The same goes for "aim" and then "do", which leave the player's tricks alone too.
pub proof fn do_hits_the_aim(asked: Session, request: Request, aimed: Session, done: Session) {
  require aimed.has_obeyed(asked, :aim(request))
  require done.has_obeyed(aimed, :play_latest)

  spec before = asked.game.position.effect
  spec after = done.game.position.effect
  claim aimed.accepts(:play_latest) and identical(done.game.known, asked.game.known)
  claim every sleeve in all_sleeves {
    if before.is_done(sleeve) { after.is_done(sleeve) }
  }

  claim any sleeve in all_sleeves { after.is_done(sleeve) and not before.is_done(sleeve) }
  claim if request.sleeve is some(sleeve) { after.is_done(sleeve) }
}

// A typed muddle is where "restart" leads, and only another muddle changes that.
pub proof fn restart_returns_to_what_was_typed(before: Session, asked: Command, after: Session) {
  require after.has_obeyed(before, asked)

  spec start = after.game.start().effect
  claim match asked {
    :muddle_as(typed) => after.game.position.effect == typed and start == typed
    :muddle => true
    else => start == before.game.start().effect
  }

  claim if asked is :restart { after.game.position.effect == start }
}
