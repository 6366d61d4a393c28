// The districts that share an admissions round, with their applicants and schools.
part market_rounds

import ./stability { seat_of }

// An id is also an address: it says which district's node to write to.
pub data ApplicantId { district: Size, number: Size }
pub data SchoolId { district: Size, number: Size }

// Names are printed as they are, so none may move the cursor or turn a line's text around.
pub type Name = Text where unprintable_in(it) is none

pub fn unprintable_in(text: Str) -> Char? {
  text.char_list().first_where(char => char.is_unsafe_to_print())
}

// A strict order of preference, with the favorite first. Whatever is left out is unacceptable.
pub type Ranking<T> { pub readonly order: List<T> }
  claim @order.all_distinct(item => item)

// Returns none if an item appears twice.
pub fn Ranking.of<T: Key + Copy>(take order: List<T>) -> Ranking<T>? {
  var seen = Set<T>()
  for item in order {
    if not seen.add(item) { return none }
  }

  Ranking { order }
}

// Someone who is `late` takes part only in the second round, and someone who `withdraws` only in
// the first.
pub type Attendance = stays | late | withdraws

pub data Applicant {
  name: Name,
  choices: Ranking<SchoolId>,
  attendance: Attendance = :stays,

  // For the second round, if they changed their list. It's behind a pointer so that everyone else's
  // record stays small.
  new_choices: Frozen<Ranking<SchoolId>>? = none,
}
  // The second round may add their first offer to it. Memory runs out long before this fails.
  where (new_choices?.order.size else 0) < Size.max_items()

fn Applicant.needs_second_round(self) -> Bool { @attendance != :stays or @new_choices is not none }

pub data School { name: Name, seats: Size, ranking: Ranking<ApplicantId> }

// All that one node is told about the market. Other districts appear in it only as ids.
pub data District { name: Name, applicants: List<Applicant>, schools: List<School> }

pub type Market { pub readonly districts: List<District>, pub readonly has_second_round: Bool }
  claim every district in @districts { district.ranks_only_members_of(@districts) }
  claim @has_second_round == any district in @districts {
    any applicant in district.applicants {
      applicant.attendance is :late | :withdraws or applicant.new_choices is not none
    }
  }

// Everyone on this district's lists exists, so every notice has a node to go to.
pub spec fn District.ranks_only_members_of(self, districts: [District]) -> Bool {
  (every applicant in @applicants {
    are_schools_of(applicant.choices.order, districts)
      and if applicant.new_choices is some(list) {
        are_schools_of(list.order, districts)
      } else {
        true
      }
  })
    and every school in @schools {
      every id in school.ranking.order {
        id.district < districts.size and id.number < districts[id.district].applicants.size
      }
    }
}

spec fn are_schools_of(ids: [SchoolId], districts: [District]) -> Bool {
  every id in ids {
    id.district < districts.size and id.number < districts[id.district].schools.size
  }
}

pub fn Market.new(take districts: List<District>) -> Market {
  proved require every district in districts { district.ranks_only_members_of(districts) }
  claim result.districts == old districts

  has_second_round =
    districts.any(district => district.applicants.any(applicant => applicant.needs_second_round()))
  Market { districts, has_second_round }
}

pub fn Market.applicant(self, id: ApplicantId) -> read Applicant {
  @districts[id.district].applicants[id.number]
}

pub fn Market.school(self, id: SchoolId) -> read School {
  @districts[id.district].schools[id.number]
}

// Each applicant's school, or none if they have no seat, by district and then by number.
pub type Placement = List<List<SchoolId?>>

// `second` is none if the market has no second round. Whoever isn't in a round has no seat in it.
pub data Placements { first: Placement, second: Placement? }
