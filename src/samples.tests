// Markets for other modules' tests.
import random
import ./market { Applicant, ApplicantId, District, Market, Ranking, School, SchoolId }

// A market of one to three districts. Some districts are empty, some schools have no seats, and
// most rankings leave someone out.
pub fn random_market(seed: Int, applicant_count: Size, school_count: Size) -> Market {
  var rng = random.new(seed)
  district_count = rng.between(1, 3)
  applicants = scatter(edit rng, applicant_count, district_count)
    .map(((district, number)) => ApplicantId { district, number })
  schools = scatter(edit rng, school_count, district_count)
    .map(((district, number)) => SchoolId { district, number })

  var districts =
    List.filled_by(district_count, i => District { name: "d{i}", applicants: [], schools: [] })
  for i, id in applicants {
    choices = random_ranking(edit rng, schools)
    districts[id.district].applicants.push(Applicant { name: "a{i}", choices })
  }

  for i, id in schools {
    seats = if rng.below(10) == 0 { 0 } else { rng.between(1, max(1, applicant_count / 2)) }
    ranking = random_ranking(edit rng, applicants)
    districts[id.district].schools.push(School { name: "s{i}", seats, ranking })
  }

  Market { districts }
}

// Puts each of `count` members in some district, and returns their districts and numbers.
fn scatter(edit rng: random.Rng, count: Size, district_count: Size) -> List<(Size, Size)> {
  var members = List<(Size, Size)>()
  for _ in 0..count {
    district = rng.below(district_count)
    members.push((district, members.count(member => member.0 == district)))
  }

  members
}

fn random_ranking<T: Key + Copy>(edit rng: random.Rng, everyone: [T]) -> Ranking<T> {
  var order = everyone.filter(_ => rng.below(8) > 0)
  rng.shuffle(edit order)
  Ranking.of(order) else panic("everyone is listed once")
}
