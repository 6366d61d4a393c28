// An applicant's half of deferred acceptance: apply to the favorite school that hasn't said no.
//
// That depends only on the set of rejections, so they can come in any order, and any number of
// times.
import ./market { Applicant, Ranking, SchoolId }

pub type Search {
  pub readonly choices: Ranking<SchoolId>,
  pub readonly rejected_by: Set<SchoolId>,
  pub readonly position: Size,  // of the current choice, or the number of choices if none is left
}
  claim @position <= @choices.order.size
  claim every i in 0..@position { @rejected_by.has(@choices.order[i]) }
  claim @position == @choices.order.size or not @rejected_by.has(@choices.order[@position])

pub spec fn Search.has_applied_to(self, school: SchoolId) -> Bool {
  @choices.order.find(school) is some(position) and position <= @position
}

pub fn Search.new(applicant: Applicant) -> Search {
  Search { choices: applicant.choices, rejected_by: Set(), position: 0 }
}

pub fn Search.current(self) -> SchoolId? { @choices.order.get(@position) }

// Takes a rejection, and returns the school to apply to next, if that has changed.
pub fn Search.move_on(edit self, school: SchoolId) -> SchoolId? {
  claim @choices == old @choices and @position >= old @position
  claim every other: SchoolId {
    @rejected_by.has(other) == (other == school or (old @rejected_by).has(other))
  }

  claim result == if @position > old @position { @current() } else { none }

  start = @position
  @rejected_by.add(school)
  while @choices.order.get(@position) is some(choice) and @rejected_by.has(choice) {
    @position += 1
  }

  if @position > start { @current() } else { none }
}
