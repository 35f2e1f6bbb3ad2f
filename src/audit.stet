// Checks a saved box score against a full recomputation.
import ./box_score { BoxScore, Illegal, is_right }
import ./events { Entry, Side }
import ./stats { Stat, Subject }
import ./views { Views }

pub type Finding =
  | illegal(Illegal)
  | wrong_court
  | wrong_clock
  | wrong_total(subject: Subject, stat: Stat, saved: Int, recomputed: Int)

pub fn findings(saved: BoxScore, game: [Entry]) -> List<Finding> {
  claim result.is_empty() == is_right(saved, game)

  recomputed = box_score.recompute(game) catch illegal { return [:illegal(illegal)] }
  var found = wrong_totals(saved.views, recomputed.views)
  if Side.all.any(side => saved.court.five(side) != recomputed.court.five(side)) {
    found.push(:wrong_court)
  }

  if saved.court.clock != recomputed.court.clock { found.push(:wrong_clock) }
  found
}

fn wrong_totals(saved: Views, recomputed: Views) -> List<Finding> {
  claim result.is_empty() == every subject: Subject, stat: Stat {
    saved.total(subject, stat) == recomputed.total(subject, stat)
  }

  only_recomputed = recomputed.rows.keys().filter(subject => not saved.rows.has(subject))
  var found = List<Finding>()
  subjects = saved.rows.keys() + only_recomputed

  for at, subject in subjects {
    invariant found.is_empty() == every done in subjects[..at] { agree(saved, recomputed, done) }

    found.append(wrong_totals_of(subject, saved, recomputed))
  }

  found
}

spec fn agree(saved: Views, recomputed: Views, subject: Subject) -> Bool {
  every stat: Stat {
    saved.total(subject, stat) == recomputed.total(subject, stat)
  }
}

fn wrong_totals_of(subject: Subject, saved: Views, recomputed: Views) -> List<Finding> {
  claim result.is_empty() == agree(saved, recomputed, subject)

  Stat.all
    .filter(stat => saved.total(subject, stat) != recomputed.total(subject, stat))
    .map(
      stat => Finding.wrong_total(
        subject,
        stat,
        saved.total(subject, stat),
        recomputed.total(subject, stat),
      )
    )
}
