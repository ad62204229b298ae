// What a trial's results have to mean. Only claims use this.
part of trial

// The game began with `reels` on an empty field, and had just these hits.
spec fn is_game_of(history: History, reels: Int, hits: [Hit]) -> Bool {
  history.opening.runs == reels
    and history.opening.bases == 0
    and history.opening.outs == 0
    and history.turns.map(turn => turn.play.hit.hit) == hits
}

// The inning was a whole one, and each of its plays kept all the rules of a game.
spec fn Inning.was_played_on(self, cabinet: Cabinet) -> Bool {
  is_whole_inning(@hits)
    and is_game_of(@history, @reels, @hits)
    and @history.is_true()
    and identical(@history.cabinet, cabinet)
}

spec fn Inning.is_miscounted(self) -> Bool { @history.first_miscount() is not none }

// A cabinet in good condition has no such inning.
pub spec fn Inning.is_real_miscount(self, cabinet: Cabinet, last: Int) -> Bool {
  @was_played_on(cabinet) and @is_miscounted() and 1 <= @number <= last and not is_good(cabinet)
}

// A trial that counts any miscounted innings has one to show. Its innings are numbered on from
// those that came `before`.
pub spec fn Trial.names_a_real_miscount(self, cabinet: Cabinet, before: Int) -> Bool {
  match @first_miscounted {
    none => @miscounted == 0
    some(inning) => @miscounted > 0 and inning.is_real_miscount(cabinet, before + @innings)
  }
}

// The leg's innings come after some others. If it counts any as miscounted, it has one to show.
pub spec fn Leg.follows(self, before: Int, cabinet: Cabinet) -> Bool {
  @end.innings == before + @trial.innings and @trial.names_a_real_miscount(cabinet, before)
}

spec fn Inning.runs_earned(self) -> Int { @history.standing().book.runs - @reels }

// How far the reels are ahead of the scorebook when the inning ends.
spec fn Inning.surplus(self) -> Int {
  @history.standing().shown.runs - @history.standing().book.runs
}

// The trial's innings follow on from some that came `before`, and its results are theirs.
pub spec fn Trial.is_true(self, cabinet: Cabinet, before: Int, reels: Int) -> Bool {
  are_in_turn(@played, cabinet, before, reels)
    and @innings == @played.size
    and @plays == @played.sum(inning => inning.hits.size)
    and @runs_earned == runs_earned(@played)
    and @runs_lost == @played.sum(inning => max(-inning.surplus(), 0))
    and @runs_gained == @played.sum(inning => max(inning.surplus(), 0))
    and @miscounted == @played.count(inning => inning.is_miscounted())
    and identical(@first_miscounted, @played.first_where(inning => inning.is_miscounted()))
    and every circuit: Circuit { @by_circuit[Int(circuit)].is_total_of(@played, circuit) }
}

spec fn runs_earned(innings: [Inning]) -> Int { innings.sum(inning => inning.runs_earned()) }

// The innings are numbered in order, and each starts at the true score.
spec fn are_in_turn(innings: [Inning], cabinet: Cabinet, before: Int, reels: Int) -> Bool {
  last = innings.last() else return true
  earlier = innings[..innings.size - 1]
  are_in_turn(earlier, cabinet, before, reels)
    and last.was_played_on(cabinet)
    and last.number == before + innings.size
    and last.reels == (reels + runs_earned(earlier)) % 1000
}

spec fn Tally.is_total_of(self, innings: [Inning], circuit: Circuit) -> Bool {
  @pulses == innings.sum(inning => pulses_in(inning.history, circuit))
    and @missed == innings.sum(inning => misses_in(inning.history, circuit))
    and @overruns == innings.sum(inning => overruns_in(inning.history, circuit))
}

spec fn Tally.has_grown(self, before: Tally, game: History, circuit: Circuit) -> Bool {
  @pulses == before.pulses + pulses_in(game, circuit)
    and @missed == before.missed + misses_in(game, circuit)
    and @overruns == before.overruns + overruns_in(game, circuit)
}

pub spec fn Tally.has_added(self, before: Tally, events: [Event], circuit: Circuit) -> Bool {
  @pulses == before.pulses + pulses(events, circuit)
    and @missed == before.missed + misses(events, circuit)
    and @overruns == before.overruns + overruns(events, circuit)
}

spec fn pulses_in(game: History, circuit: Circuit) -> Int {
  game.turns.sum(turn => pulses(turn.events, circuit))
}

spec fn misses_in(game: History, circuit: Circuit) -> Int {
  game.turns.sum(turn => misses(turn.events, circuit))
}

spec fn overruns_in(game: History, circuit: Circuit) -> Int {
  game.turns.sum(turn => overruns(turn.events, circuit))
}
