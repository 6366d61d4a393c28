import ./market_file

const north = """
  district north
  school oak 2: gil cy bo ann
  school elm 1: bo gil
  applicant ann: oak
  late gil: elm oak
  applicant bo: oak elm
  applicant cy: oak
  withdraw cy
  """

const ann = ApplicantId { district: 0, number: 0 }
const gil = ApplicantId { district: 0, number: 1 }
const bo = ApplicantId { district: 0, number: 2 }
const cy = ApplicantId { district: 0, number: 3 }
const oak = SchoolId { district: 0, number: 0 }
const elm = SchoolId { district: 0, number: 1 }

fn list_sizes(members: District) -> List<Size> {
  members.applicants.map(applicant => applicant.choices.order.size)
}

test "the late sit out the first round" {
  members = market_file.parse(north).districts[0]
  first = members.in_first_round()
  expect list_sizes(first) == [1, 0, 2, 1] and first.schools == members.schools
}

test "the withdrawn sit out the second, where each school ranks its own first offers first" {
  second =
    market_file.parse(north).districts[0].in_second_round([oak, none, none, oak], [[ann, cy], []])
  expect list_sizes(second) == [1, 2, 2, 0]
  expect second.schools[0].ranking.order == [cy, ann, gil, bo] and second.schools[0].seats == 2
  expect second.schools[1].ranking.order == [bo, gil]
}

fn second_list(changed: Str, offer: SchoolId?) -> List<SchoolId> {
  members = market_file.parse("{north}\nchange ann: {changed}").districts[0]
  expect members.in_first_round().applicants[0].choices.order == [oak]
  members.in_second_round([offer, none, none, none], [[], []]).applicants[0].choices.order
}

test second_list {
  "elm oak", oak => [elm, oak]
  "oak elm", oak => [oak, elm]
  "elm", oak     => [elm, oak]
  "elm", none    => [elm]
  "", oak        => [oak]
  "", none       => []
}
