// A term: a run of weeks with a ladder of its own.
import json { Json }

pub const max_weeks = 52

pub type TermName = Text
  where 1 <= it.char_count() <= 60 and not it.is_blank(),
    "must be 1 to 60 characters, and not all spaces"

pub type FirstWeek = Int where 1 <= it <= 100_000

// Its weeks needn't have been set. `best` is how many of them count for each child, or none for
// all.
pub data Term { name: TermName, first_week: FirstWeek, last_week: Int, best: Int? }
  where first_week <= last_week < first_week + max_weeks, "a term has 1 to 52 weeks",
    1 <= (best else 1) <= last_week - first_week + 1,
    "best has to be from 1 to the term's number of weeks"

pub Term is Json

pub spec fn Term.has_week(self, week: Int) -> Bool { @first_week <= week <= @last_week }

pub fn Term.weeks(self) -> List<Int> {
  claim result == range_list(@first_week, @last_week + 1)

  List.filled_by(@last_week - @first_week + 1, i => @first_week + i)
}
