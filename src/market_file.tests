import random
import ./samples

test "a ranking can name someone in a later district" {
  parsed = parse("""
    # Two districts
    district north
    school oak 2: bo ann  # bo is its favorite
    applicant ann: elm oak

    district south
    applicant cy:
    applicant bo : oak
    school elm 0:
    """)

  ann = ApplicantId { district: 0, number: 0 }
  bo = ApplicantId { district: 1, number: 1 }
  oak = SchoolId { district: 0, number: 0 }
  elm = SchoolId { district: 1, number: 0 }
  expect parsed.districts.map(district => district.name) == ["north", "south"]
  expect parsed.school(oak).seats == 2 and parsed.school(oak).ranking.order == [bo, ann]
  expect parsed.school(elm).seats == 0 and parsed.school(elm).ranking.order.is_empty()
  expect parsed.applicant(ann).choices.order == [elm, oak]
  expect parsed.applicant(bo).name == "bo" and parsed.applicant(bo).choices.order == [oak]
}

test "a withdrawal can come above or below its applicant, and late ones keep their place" {
  parsed = parse("""
    district north
    withdraw bo
    applicant ann:
    late gil: oak
    applicant bo:
    applicant cy:
    withdraw ann
    school oak 1: gil
    """)

  applicants = parsed.districts[0].applicants
  expect applicants.map(applicant => "{applicant.name} {applicant.attendance.name}")
    == ["ann withdraws", "gil late", "bo withdraws", "cy stays"]
  expect applicants[1].choices.order == [SchoolId { district: 0, number: 0 }]
  expect parsed.districts[0].schools[0].ranking.order == [ApplicantId { district: 0, number: 1 }]
}

test "a change can come above or below its applicant, whose first list stays as it was" {
  parsed = parse("""
    district north
    change bo: elm oak
    applicant ann: oak
    applicant bo: oak
    applicant cy: oak
    change ann:
    school oak 1:
    district south
    school elm 1:
    """)

  oak = SchoolId { district: 0, number: 0 }
  elm = SchoolId { district: 1, number: 0 }
  [ann, bo, cy] = parsed.districts[0].applicants else panic("a change adds no applicant")
  expect [ann, bo, cy].all(applicant => applicant.choices.order == [oak])
  expect ann.new_choices is some(list) and list.order.is_empty()
  expect bo.new_choices is some(list) and list.order == [elm, oak]
  expect cy.new_choices is none
}

expect parse("district n\napplicant ann:\nchange ann:\ndistrict s").has_second_round
expect not parse("district n\napplicant change: # change change:").has_second_round
expect parse("district n\ndistrict s\nlate gil:").has_second_round
expect parse("district n\napplicant ann:\nwithdraw ann\ndistrict s").has_second_round

expect not parse(
  "district n\napplicant late:\napplicant withdraw: # withdraw late"
).has_second_round

test "a market that's written out reads back the same" (seed: u32) {
  crowded = samples.crowded_market(seed)
  drawn = each(
    crowded,
    samples.with_late_and_leaving(crowded, seed),
    samples.with_everything(crowded, seed),
  )
  expect parse(samples.file_text(drawn)) == drawn
}

// Ends about one line in three with a comment and `ending`, and the others with LF.
fn with_comments(text: Str, ending: Str, seed: Int) -> Text {
  var rng = random.new(seed), commented = ""
  for line in text.lines() {
    commented.add(if rng.below(3) == 0 { "{line} # school x 1: y{ending}" } else { "{line}\n" })
  }

  commented
}

test "comments and ordinary line endings don't change a market" (seed: u32) {
  drawn = samples.crowded_market(seed)
  ending = each("\n", "\r\n", "\r\r\n", "\n\r", "\n\u{c}\n")
  expect parse(with_comments(samples.file_text(drawn), ending, seed)) == drawn
}

test "however its lines end, a market is read whole or refused" (seed: u32) {
  drawn = samples.random_market(seed, 2, 1)
  ending = each("\r", "\u{b}", "\u{c}", "\u{85}", "\u{2028}", "\u{2029}")
  parsed = parse(with_comments(samples.file_text(drawn), ending, seed)) catch _ { return }
  expect parsed == drawn
}

expect parse("").districts.is_empty()

fn problem_with(text: Str) -> Text {
  _ = parse(text) catch e { return "{e.line_number}: {e.problem}" }
  "none"
}

test problem_with {
  "\u{feff}district a"                                   => "none"
  "district a\r\nschool a 1: a\r\napplicant a: a\r\n"    => "none"
  "pupil ann: oak"                                       => "1: expected `district`, `school`, `applicant`, `late`, `withdraw` or `change`"
  "\ndistrict far north"                                 => "2: expected `district NAME`"
  "district n: oak"                                      => "1: expected `district NAME`"
  "district n\napplicant ann"                            => "2: expected `applicant NAME: SCHOOL...`"
  "district n\nschool oak: ann"                          => "2: expected `school NAME SEATS: APPLICANT...`"
  "district n\nschool oak -1:"                           => "2: -1 isn't a number of seats"
  "district n\nschool oak 99999999999999999999:"         => "2: 99999999999999999999 isn't a number of seats"
  "district Zoë\nschool 学校 1:\napplicant מיכל:"        => "none"
  "district n\u{0}"                                      => "1: a name can't contain the control character U+0000"
  "district n\nschool \u{202e}kao 1:"                    => "2: a name can't contain the control character U+202E"
  "district n\napplicant ann\u{9b}A:"                    => "2: a name can't contain the control character U+009B"
  "school oak 1:"                                        => "1: a `district` line has to come first"
  "district n\ndistrict n"                               => "2: another district is already named n"
  "district n\nschool oak 1:\ndistrict s\nschool oak 1:" => "4: another school is already named oak"
  "district n\napplicant bo:\napplicant bo:"             => "3: another applicant is already named bo"
  "district n\napplicant ann: oak"                       => "2: no school is named oak"
  "district n\nschool oak 1: ann"                        => "2: no applicant is named ann"
  "district n\nschool oak 1:\napplicant ann: oak oak"    => "3: the same school is ranked twice"
  "district n\nschool oak 1: bo bo\napplicant bo:"       => "2: the same applicant is ranked twice"
}

fn problem_after_ann(lines: Str) -> Text { problem_with("district n\napplicant ann:\n{lines}") }

test problem_after_ann {
  "withdraw ann # moved away"        => "none"
  "withdraw"                         => "3: expected `withdraw NAME`"
  "withdraw ann bo\napplicant bo:"   => "3: expected `withdraw NAME`"
  "withdraw ann:"                    => "3: expected `withdraw NAME`"
  "withdraw bo"                      => "3: no applicant is named bo"
  "withdraw n"                       => "3: no applicant is named n"
  "withdraw ann\u{1b}"               => "3: a name can't contain the control character U+001B"
  "withdraw gil\nlate gil:"          => "3: gil applies late, and so can't withdraw"
  "district s\nwithdraw ann"         => "4: ann belongs to another district"
  "withdraw bo\ndistrict s\napplicant bo:\nwithdraw bo" => "3: bo belongs to another district"
  "withdraw ann\n\nwithdraw ann"     => "5: ann has already withdrawn, on line 3"
  "late gil"                         => "3: expected `late NAME: SCHOOL...`"
  "late gil hal:"                    => "3: expected `late NAME: SCHOOL...`"
  "late ann:"                        => "3: another applicant is already named ann"
  "late gil\u{1b}:"                  => "3: a name can't contain the control character U+001B"
  "late gil: oak"                    => "3: no school is named oak"
  "late gil: oak oak\nschool oak 1:" => "3: the same school is ranked twice"
}

expect problem_with("withdraw ann\ndistrict n\napplicant ann:")
  == "1: a `district` line has to come first"

expect problem_with("late gil:\ndistrict n") == "1: a `district` line has to come first"

expect problem_with("change ann:\ndistrict n\napplicant ann:")
  == "1: a `district` line has to come first"

fn problem_with_change(lines: Str) -> Text { problem_after_ann("{lines}\nschool oak 1:") }

test problem_with_change {
  "change ann : oak # moved house"        => "none"
  "change ann"                            => "3: expected `change NAME: SCHOOL...`"
  "change ann oak"                        => "3: expected `change NAME: SCHOOL...`"
  "change: oak"                           => "3: expected `change NAME: SCHOOL...`"
  "change ann bo: oak\napplicant bo:"     => "3: expected `change NAME: SCHOOL...`"
  "change ann\u{1b}:"                     => "3: a name can't contain the control character U+001B"
  "change oak: oak"                       => "3: no applicant is named oak"
  "change gil:\nlate gil:"                => "3: gil applies late, and so can't change their list"
  "district s\nchange ann:"               => "4: ann belongs to another district"
  "change bo:\ndistrict s\napplicant bo:" => "3: bo belongs to another district"
  "change ann:\nwithdraw ann"             => "3: ann withdraws on line 4, and so can't change their list"
  "withdraw ann\nchange ann:"             => "4: ann withdraws on line 3, and so can't change their list"
  "change ann:\n\nchange ann:"            => "5: ann has already changed their list, on line 3"
  "change bo:\nchange bo:\napplicant bo:" => "4: bo has already changed their list, on line 3"
  "change ann: elm"                       => "3: no school is named elm"
  "change bo: oak oak\napplicant bo:"     => "3: the same school is ranked twice"
}

// A line that can't be read comes first, then a name that's reused, and then the rest from the top.
test problem_after_ann {
  "late ann:\nwithdraw"                        => "4: expected `withdraw NAME`"
  "late gil: elm\nlate ann:"                   => "4: another applicant is already named ann"
  "late gil: elm\nwithdraw bo"                 => "3: no school is named elm"
  "withdraw bo\nlate gil: elm"                 => "3: no applicant is named bo"
  "late gil: elm\nchange ann: ash"             => "3: no school is named elm"
  "change ann: ash\nlate gil: elm"             => "3: no school is named ash"
  "applicant bo:\nwithdraw cy\nchange bo: ash" => "4: no applicant is named cy"
  "change bo: ash"                             => "3: no applicant is named bo"
  "change ann: ash\nchange ann:"               => "3: no school is named ash"
  "change ann:\nchange ann: ash"               => "4: ann has already changed their list, on line 3"
  "change ann: ash\ndistrict s\nwithdraw ann"  => "3: ann withdraws on line 5, and so can't change their list"
}
