// Whether a hand-made crowd can be played. The editor and a private party's address both ask here.
import ./crowd { Crowd }
import ./game { Game }
import ./puzzle { standing_still }
import ./verdict { Verdict, is_true_of }
import ./winnable { can_be_won }

pub type Appraisal { pub readonly verdict: Verdict, pub readonly is_won_by_standing_still: Bool }

pub fn Appraisal.of(crowd: Crowd) -> Appraisal {
  spec start = Game(crowd)
  claim is_true_of(result.verdict, start)
  claim result.is_won_by_standing_still == start.is_won_by(standing_still)
  claim result.can_be_played() == (can_be_won(start) and not start.is_won_by(standing_still))

  Appraisal {
    verdict: verdict.verdict_on(crowd),
    is_won_by_standing_still: puzzle.is_won_by_standing_still(crowd),
  }
}

// How many ways there are to win, or none if the crowd can't be played.
pub fn Appraisal.playable_ways(self) -> Int? {
  if @verdict is :ways(count) and not @is_won_by_standing_still { count } else { none }
}

pub fn Appraisal.can_be_played(self) -> Bool { @playable_ways() is not none }
