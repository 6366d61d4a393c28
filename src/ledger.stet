// Where one district's applicants and schools stand, given the notices that it has received.
import ./intake { Intake }
import ./market { ApplicantId, District }
import ./notice { Notice, application, rejection }
import ./search { Search }

pub type Ledger {
  pub readonly district: Size,
  pub readonly searches: List<Search>,
  pub readonly intakes: List<Intake>,

  // This district's applicants who haven't run out of choices, less the seats that its schools have
  // filled. It never rises. All districts' balances add up to the number of applicants who are
  // still looking for a seat.
  pub readonly balance: Int,
}
  claim @balance
    == @searches.count(search => search.current() is not none)
      - @intakes.sum(intake => intake.filled)

// The ledger has these applicants and schools.
pub spec fn Ledger.is_about(self, members: District) -> Bool {
  @searches.size == members.applicants.size
    and @intakes.size == members.schools.size
    and (every i, search in @searches { search.choices == members.applicants[i].choices })
    and every i, intake in @intakes {
      intake.seats == members.schools[i].seats and intake.ranking == members.schools[i].ranking
    }
}

// One of this district's applicants has made this application, or one of its schools this
// rejection.
pub spec fn Ledger.has_issued(self, notice: Notice) -> Bool {
  match notice.kind {
    :application => notice.applicant.district == @district
      and notice.applicant.number < @searches.size
      and @searches[notice.applicant.number].has_applied_to(notice.school)
    :rejection => notice.school.district == @district
      and notice.school.number < @intakes.size
      and @intakes[notice.school.number].has_rejected(notice.applicant)
  }
}

// The round can't end without this notice. It's an application to someone's current choice, or a
// rejection.
pub spec fn Ledger.stands_by(self, notice: Notice) -> Bool {
  @has_issued(notice)
    and (notice.kind is :rejection or @searches[notice.applicant.number].current() == notice.school)
}

// The notice is for one of this district's schools or applicants.
pub spec fn Ledger.can_receive(self, notice: Notice) -> Bool {
  notice.recipient() == @district and match notice.kind {
    :application => notice.school.number < @intakes.size
    :rejection => notice.applicant.number < @searches.size
  }
}

pub fn Ledger.new(district: Size, members: District) -> Ledger {
  claim result.district == district and result.is_about(members)
  claim every notice: Notice { not result.has_received(notice) }

  searches = members.applicants.map(applicant => Search.new(applicant))
  intakes = members.schools.map(school => Intake.new(school))
  balance = searches.count(search => search.current() is not none)
  Ledger { district, searches, intakes, balance }
}

pub fn Ledger.has_received(self, notice: Notice) -> Bool {
  notice.recipient() == @district and match notice.kind {
    :application =>
      @intakes.get(notice.school.number) is some(intake) and intake.applied.has(notice.applicant)
    :rejection => @searches.get(notice.applicant.number) is some(search)
      and search.rejected_by.has(notice.school)
  }
}

// Each applicant's application to their current choice.
pub fn Ledger.current_applications(self) -> List<Notice> {
  claim every notice: Notice {
    result.has(notice) == (notice.kind is :application and @stands_by(notice))
  }

  var notices = List<Notice>()
  for number, search in @searches {
    invariant every notice: Notice {
      notices.has(notice)
        == (notice.kind is :application and @stands_by(notice) and notice.applicant.number < number)
    }

    if search.current() is some(school) {
      notices.push(application(ApplicantId { district: @district, number }, school))
    }
  }

  notices
}

// Acts on a notice, and returns the one that it leads to, if any.
pub fn Ledger.receive(edit self, notice: Notice) -> Notice? {
  require notice.recipient() == @district
  claim @district == old @district and @balance <= old @balance
  claim every members: District {
    if (old self).is_about(members) { @is_about(members) }
  }

  claim every other: Notice {
    @has_received(other) == (other == notice or (old self).has_received(other))
  }

  claim if result is some(next) { @has_issued(next) }
  claim every other: Notice {
    if (old self).has_issued(other) { @has_issued(other) }
  }

  // No notice that's needed goes unreported.
  claim every other: Notice {
    if @stands_by(other) { result == other or (old self).stands_by(other) }
  }

  match notice.kind {
    :application => {
      edit intake = @intakes[notice.school.number]
      filled_before = intake.filled
      rejected = intake.consider(notice.applicant)
      @balance = @balance.checked_sub(intake.filled - filled_before) else count_overflowed()
      rejection(try rejected, notice.school)
    }
    :rejection => {
      edit search = @searches[notice.applicant.number]
      had_a_choice = search.current() is not none
      next = search.move_on(notice.school)
      if had_a_choice and search.current() is none {
        @balance = @balance.checked_sub(1) else count_overflowed()
      }

      application(notice.applicant, try next)
    }
  }
}

// This is the one panic that the cluster's claims allow. It would take 2^63 seats or packets.
pub fn count_overflowed() -> never { panic("a count doesn't fit in 64 bits") }
