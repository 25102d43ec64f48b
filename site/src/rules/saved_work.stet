// The form in which the work on a village is saved. Volunteers' browsers hold text with these
// fields, so their names and their order stay as they are, however Work is arranged.
import json { Json }
import ./asked { Asked }
import ./calendar { Day }
import ./comparison { Counts }
import ./finding { Finding, Misfits }
import ./numbering { Numbering }
import ./theory { Theory }
import ./work { Work, first_guess }

pub data SavedWork {
  guess: Theory = first_guess,
  named: List<Day>? = none,
  misfits: Misfits? = none,
  backing: Counts? = none,
  round: Int = 1,
  asked: Asked = Asked(),
  ever_asked: Int = 0,
  ever_named: Int = 0,
  named_at: Int? = none,
  asked_at: Int? = none,
}

SavedWork is Json

pub fn SavedWork.new(work: Work) -> SavedWork {
  SavedWork {
    guess: work.guess,
    named: work.finding.named,
    misfits: work.finding.misfits,
    backing: work.finding.backing,
    round: work.round,
    asked: work.asked,
    ever_asked: work.interview_numbers.count,
    ever_named: work.finding_numbers.count,
    named_at: work.finding_numbers.restored,
    asked_at: work.interview_numbers.restored,
  }
}

pub fn SavedWork.to_work(self) -> Work {
  Work {
    round: @round,
    guess: @guess,
    finding: Finding { named: @named, misfits: @misfits, backing: @backing },
    asked: @asked,
    finding_numbers: Numbering { count: @ever_named, restored: @named_at },
    interview_numbers: Numbering { count: @ever_asked, restored: @asked_at },
  }
}

// Nothing is lost or changed on the way to the saved form, or on the way back.
pub proof fn both_forms_hold_the_same(work: Work, saved: SavedWork) {
  claim SavedWork(work).to_work() == work
  claim SavedWork(saved.to_work()) == saved
}
