// Why a trade finds a rope for each goose in the way, if they all fit.
part of rigging

spec fn Move.is_waiting(self, now: Rigging, at: Rope) -> Bool {
  @before.holders[at] is some(goose) and not now.has(goose)
}

// One of the ropes that were left is empty while one goose waits, and both are while two do.
spec fn Move.has_places(self, now: Rigging) -> Bool {
  every a: Rope {
    if @is_waiting(now, a) {
      @unseats(a) and (any at: Rope { @leaves(at) and now.holders[at] is none }) and every b: Rope {
        if b != a and @is_waiting(now, b) {
          every at: Rope { now.holders[at] is none or not @held(at) }
        }
      }
    }
  }
}

// What it means to fit, given that no more than two ropes are left.
proof fn few_are_unseated(move: Move) {
  require move.fits()
  claim every a: Rope {
    if move.unseats(a) {
      any at: Rope { move.leaves(at) }
    }
  }

  claim every a: Rope {
    every b: Rope {
      if a != b and move.unseats(a) and move.unseats(b) {
        move.goose.mate() is not none
          and (every at: Rope { move.leaves(at) == move.held(at) })
          and every c: Rope { c == a or c == b or not move.unseats(c) }
      }
    }
  }

  spec way = move.ropes_in_way()
  spec left = move.ropes_left()
  prove every at: Rope { way.has(at) == move.unseats(at) }
  prove left.all_distinct(at => at)
  if left.size >= 1 { prove move.leaves(left[0]) }

  // Two ropes that were left are the goose's and its mate's, so there can't be a third.
  if left.size >= 2 {
    prove move.leaves(left[1]) and left[0] != left[1]
    prove every at: Rope { move.held(at) == (at == left[0] or at == left[1]) }
  }

  if left.size >= 3 { prove move.leaves(left[2]) }
  prove way.size <= left.size <= 2
}

proof fn there_are_places(move: Move, now: Rigging) {
  require move.has_begun(now)
  claim if move.fits() { move.has_places(now) }

  if move.fits() {
    few_are_unseated(move)
    prove every a: Rope {
      if move.is_waiting(now, a) { move.unseats(a) }
    }
  }
}

proof fn places_remain(move: Move, was: Rigging, now: Rigging, near: Rope, left: [Rope]) {
  require move.before.holders[near] is some(unseated) and is_seated_among(was, now, unseated, left)
  require every at: Rope { left.has(at) == move.held(at) }
  claim if move.fits() and move.has_places(was) {
    move.has_places(now) and not move.is_waiting(now, near)
  }

  if move.fits() and move.has_places(was) and move.before.holders[near] is some(goose) {
    few_are_unseated(move)
    prove every at: Rope {
      if move.is_waiting(now, at) { move.is_waiting(was, at) }
    }

    if was.has(goose) {
      prove every at: Rope { now.holders[at] == was.holders[at] }
    } else if goose.mate() is some(mate) {
      // A pair are all who wait, so both ropes are empty, and they're side by side.
      spec other = move.before.rope_of(mate) else never
      prove other != near and move.is_waiting(was, near) and move.is_waiting(was, other)
      spec own = move.before.rope_of(move.goose) else never
      prove move.held(own) and (move.held(next(own)) or move.held(previous(own)))
      prove was.has_room(goose, own)
      prove every at: Rope { not move.is_waiting(now, at) }
    } else {
      // A single goose takes one rope, which leaves the other for the one who may still wait.
      prove move.is_waiting(was, near) and now.has(goose)
      spec taken = now.rope_of(goose) else never
      prove every at: Rope { at == taken or now.holders[at] == was.holders[at] }
      if move.goose.mate() is some(mate) and move.before.rope_of(move.goose) is some(own) {
        spec other = move.before.rope_of(mate) else never
        prove own != other and move.held(own) and move.held(other)
      }
    }
  }
}

proof fn the_way_is_near(move: Move) {
  require move.beside == next(move.rope) or move.beside == previous(move.rope)
  claim every at: Rope { around(move.rope).has(at) or not move.unseats(at) }
}
