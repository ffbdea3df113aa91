// How far the questions that had no key have settled the past. Each left out the bids that were
// sealed when it was asked, so an open tender has to know of those that came since it opened.
import ./stamps { Edge, Stamp }

data Sweep { asked_at: Edge, moment: Stamp }

// A sweep is dropped once a later one reaches as far, so most stores keep only one.
pub type Sweeps { kept: List<Sweep> = [] }
  claim every i in 0..@kept.size, j in i + 1..@kept.size {
    @kept[i].asked_at < @kept[j].asked_at and @kept[i].moment > @kept[j].moment
  }

// Whether a question that was asked at or after `since` covers the moment.
pub spec fn Sweeps.covers(self, since: Int, moment: Int) -> Bool {
  any sweep in @kept { since <= sweep.asked_at and moment <= sweep.moment }
}

pub fn Sweeps.new() -> Sweeps {
  claim every since: Int, moment: Int { not result.covers(since, moment) }

  Sweeps {}
}

// The latest moment that's covered by a question that was asked at or after `since`.
pub fn Sweeps.reach(self, since: Edge) -> Stamp? {
  claim every moment: Int {
    @covers(since, moment) == (result is some(last) and moment <= last)
  }

  @kept.get(@kept.partition_point(sweep => sweep.asked_at < since))?.moment
}

pub fn Sweeps.add(edit self, asked_at: Edge, moment: Stamp) {
  claim every since: Int, other: Int {
    @covers(since, other)
      == ((old self).covers(since, other) or (since <= asked_at and other <= moment))
  }

  if @reach(asked_at) is some(last) and moment <= last { return }
  from = @kept.partition_point(sweep => sweep.moment > moment)
  to = @kept.partition_point(sweep => sweep.asked_at <= asked_at)
  @kept.remove_range(from, to)
  @kept.insert(from, Sweep { asked_at, moment })
}
