// The cruelest numbers that a search has found so far.
import ./estimate { Estimate }
import ./sizes { Magnitude }
import ./squares { Count }

// There may be more estimates than are wanted, since some are too close to call. They all have the
// same precision, so once they're sorted, a close call is always between neighbors.
pub data Leaders { wanted: Count, estimates: List<Estimate> = [] }

// Sorts the estimates, and drops those that can't be among the wanted.
pub fn Leaders.thin(edit self) {
  // An estimate is only dropped if all of its error is below all of enough others'.
  claim every entrant in old @estimates {
    (any leader in @estimates { identical(leader, entrant) })
      or (old @estimates).count(other => entrant.most() < other.least()) >= old @wanted
  }

  sort_worst_first(edit @estimates)
  if @estimates.size <= @wanted { return }
  bar = @bar()
  prove every entrant in @estimates {
    if entrant.most() < bar {
      @estimates.count(other => entrant.most() < other.least()) >= @wanted
    }
  } by {
    prove @estimates[..@wanted].count(other => entrant.most() < other.least()) == @wanted
  }

  @estimates.retain(leader => not (leader.most() < bar))
}

// Returns a magnitude that every wanted number reaches. It's highest if the estimates are sorted.
pub fn Leaders.bar(self) -> Magnitude {
  claim if @estimates.size < @wanted {
    result == 0.0
  } else {
    every at in 0..@wanted { result <= @estimates[at].least() }
  }

  if @estimates.size < @wanted { return 0.0 }
  var bar = F64.infinity()
  for at in 0..@wanted {
    invariant not bar.is_nan() and every earlier in 0..at { bar <= @estimates[earlier].least() }

    least = @estimates[at].least()
    if least.is_nan() { panic("a magnitude should be a number") }
    if least < bar { bar = least }
  }

  bar
}

pub fn sort_worst_first(edit estimates: [Estimate]) {
  estimates.sort_by(estimate => (-estimate.magnitude, estimate.squares.count))
}
