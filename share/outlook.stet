// How a subject stands against the exam.
import time { Date }

// The limit is more than a school year holds, and is there to catch a slip of the finger.
pub type PeriodCount = Int where 0 <= it <= 999, "Enter a number of periods from 0 to 999."

pub type Finish =
  | done
  | on(Date)
  | not_in_sight  // It wouldn't finish even in another year.

// `needed` is how many periods it still needs, and `available` is how many it has before the exam.
pub data Outlook { needed: PeriodCount, available: Size, finish: Finish }

// This is negative if the subject is behind.
pub fn Outlook.spare(self) -> Int { @available - @needed }

pub type Standing = behind | just_in_time | on_time | finished | not_counted

pub fn standing(outlook: Outlook?) -> Standing {
  known = outlook else return :not_counted
  if known.needed == 0 { return :finished }
  if known.spare() < 0 { :behind } else if known.spare() == 0 { :just_in_time } else { :on_time }
}
