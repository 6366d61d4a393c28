// A school's half of deferred acceptance: hold the best who have applied, and reject the rest.
//
// Whom it holds depends only on the set of those who have applied, so applications can come in any
// order, and any number of times.
import ./market { ApplicantId, Ranking, School }

pub type Intake {
  pub readonly seats: Size,
  pub readonly ranking: Ranking<ApplicantId>,
  ranks: Map<ApplicantId, Size>,
  pub readonly applied: Set<ApplicantId>,
  cutoff: Size,  // Nobody at this rank or a worse one can get a seat any more.
  pub readonly filled: Size,
}
  claim every applicant: ApplicantId { @ranks.get(applicant) == @ranking.order.find(applicant) }
  claim @cutoff <= @ranking.order.size
  claim @filled == count_applied(@ranking.order[..@cutoff], @applied)
  // The school is never overfilled, and it only turns away someone it ranked once it's full.
  claim @filled <= @seats
  claim @cutoff == @ranking.order.size or @filled == @seats

pub spec fn count_applied(applicants: [ApplicantId], applied: Set<ApplicantId>) -> Int {
  applicants.count(applicant => applied.has(applicant))
}

// The school ranked this applicant, and those above them who have applied don't take every seat.
pub spec fn Intake.has_room_for(self, applicant: ApplicantId) -> Bool {
  @ranking.order.find(applicant) is some(rank)
    and count_applied(@ranking.order[..rank], @applied) < @seats
}

pub spec fn Intake.has_rejected(self, applicant: ApplicantId) -> Bool {
  @applied.has(applicant) and not @has_room_for(applicant)
}

pub fn Intake.new(school: School) -> Intake {
  claim result.seats == school.seats and result.ranking == school.ranking
  claim result.applied.is_empty() and result.filled == 0

  var ranks = Map<ApplicantId, Size>()
  for rank, applicant in school.ranking.order { ranks[applicant] = rank }

  cutoff = school.ranking.order.size
  Intake { seats: school.seats, ranking: school.ranking, ranks, applied: Set(), cutoff, filled: 0 }
}

// Takes an application, and returns whoever is rejected because of it.
pub fn Intake.consider(edit self, applicant: ApplicantId) -> ApplicantId? {
  claim @seats == old @seats and @ranking == old @ranking and @filled >= old @filled
  claim every other: ApplicantId {
    @applied.has(other) == (other == applicant or (old @applied).has(other))
  }

  // The result is the one new rejection, and no rejection is taken back.
  claim every other: ApplicantId {
    @has_rejected(other) == (result == other or (old self).has_rejected(other))
  }

  if not @applied.add(applicant) { return none }
  proof counts_one_more(@ranking.order, old @applied, @applied, applicant)
  proof counts_rise(@ranking.order, old @applied)
  proof counts_rise(@ranking.order, @applied)
  rank = @ranks.get(applicant) else return applicant
  if rank >= @cutoff { return applicant }
  if @filled < @seats {
    @filled += 1
    return none
  }

  // The cutoff never moves back, so these searches take one pass over the ranking in all.
  @cutoff = @ranking.order[..@cutoff].find_last_where(other => @applied.has(other))
    else panic("the new applicant is above the cutoff")
  prove count_applied(@ranking.order[@cutoff + 1..old @cutoff], @applied) == 0
  prove count_applied(@ranking.order[..old @cutoff], @applied)
    == count_applied(@ranking.order[..@cutoff], @applied) + 1
  @ranking.order[@cutoff]
}

// Those who hold a seat, with the school's favorite first.
pub fn Intake.roster(self) -> List<ApplicantId> {
  claim result.size <= @seats and result.all_distinct(applicant => applicant)
  claim every applicant: ApplicantId {
    result.has(applicant) == (@applied.has(applicant) and @has_room_for(applicant))
  }

  pupils = @ranking.order[..@cutoff].filter(applicant => @applied.has(applicant))

  // Without this step, the search for the first claim's proof is too long.
  prove pupils.size == @filled
  proof counts_rise(@ranking.order, @applied)
  pupils
}

// A new application counts against just those who are ranked below it.
proof fn counts_one_more(
  order: [ApplicantId],
  before: Set<ApplicantId>,
  after: Set<ApplicantId>,
  applicant: ApplicantId,
) {
  require order.all_distinct(item => item), not before.has(applicant)
  require every other: ApplicantId {
    after.has(other) == (other == applicant or before.has(other))
  }

  claim every end in 0..=order.size {
    count_applied(order[..end], after)
      == count_applied(order[..end], before)
        + Int(order.find(applicant) is some(rank) and rank < end)
  }
}

proof fn counts_rise(order: [ApplicantId], applied: Set<ApplicantId>) {
  claim every end in 0..=order.size {
    every rank in 0..end {
      count_applied(order[..rank], applied) + Int(applied.has(order[rank]))
        <= count_applied(order[..end], applied)
    }
  }
}
