// Reads a market from text such as this:
//
//     district north
//     school oak 2: ann bo    # two seats, and it likes ann best
//     applicant ann: elm oak
//     late bo: oak
//     applicant cy: oak
//     withdraw ann
//     change cy: elm oak
import ./market {
  Applicant, ApplicantId, Attendance, District, Market, Name, Ranking, School, SchoolId,
  unprintable_in,
}

const byte_order_mark = "\u{feff}"

pub data InvalidLine { line_number: Int, problem: Text }

type Heading =
  | district(Name)
  | school(name: Name, seats: Size)
  | applicant(name: Name, is_late: Bool)
  | withdraw(Name)
  | change(Name)

// One line of the file. `ranked` has the names after its colon.
data Line { number: Int, heading: Heading, ranked: List<Text> }

data Directory {
  districts: Set<Text> = Set(),
  applicants: Map<Text, ApplicantId> = Map(),
  schools: Map<Text, SchoolId> = Map(),
  late: Set<Text> = Set(),
  withdrawals: Map<Text, Int> = Map(),  // the number of the first line that withdraws each name
  changes: Map<Text, Int> = Map(),      // and of the first that changes their list
}

pub fn parse(text: Str) -> Market {
  var lines = List<Line>()
  for index, line in text.trim_prefix(byte_order_mark).lines() {
    refuse_line_breaks(index + 1, line)
    (content, _) = line.cut('#')
    if not content.is_blank() { lines.push(parse_line(index + 1, content)) }
  }

  // A ranking may name someone further down the file, so everyone gets an id first.
  directory = assign_ids(lines)
  var districts = List<District>(), new_lists = Map<ApplicantId, Ranking<SchoolId>>()
  for at, line in lines {
    invariant districts.size == headcounts(lines[..at]).size
    invariant every i, count in headcounts(lines[..at]) {
      districts[i].applicants.size == count.applicants
        and districts[i].schools.size == count.schools
    }

    invariant every district in districts { names_only_members_of(district, lines) }
    invariant every applicant, list in new_lists {
      has_applicant(lines, applicant) and every id in list.order { has_school(lines, id) }
    }

    match line.heading {
      :district(name) => districts.push(District { name, applicants: [], schools: [] })
      :school(name, seats) => {
        ranking = line.ranking(directory.applicants, "applicant")
        districts[districts.size - 1].schools.push(School { name, seats, ranking })
      }
      :applicant(name, _) => {
        choices = line.ranking(directory.schools, "school")
        attendance = directory.attendance_of(name)
        districts[districts.size - 1].applicants.push(Applicant { name, choices, attendance })
      }
      :withdraw(name) => directory.check_withdrawal(line.number, name, districts.size - 1)
      :change(name) => {
        id = directory.check_change(line.number, name, districts.size - 1)
        new_lists[id] = line.ranking(directory.schools, "school")
      }
    }
  }

  // These come last, since a change may be above its applicant.
  for id, list in new_lists {
    invariant districts.size == headcounts(lines).size
    invariant every i, count in headcounts(lines) {
      districts[i].applicants.size == count.applicants
        and districts[i].schools.size == count.schools
    }

    invariant every district in districts { names_only_members_of(district, lines) }

    districts[id.district].applicants[id.number].new_choices = Frozen.of(list)
  }

  Market(districts)
}

// Some editors start a new line at these characters and others don't, so there's no telling whether
// what follows one is still part of a comment.
fn refuse_line_breaks(number: Int, line: Str) {
  for char in line.trim().chars {
    if char is '\r' | '\u{b}' | '\u{c}' | '\u{85}' | '\u{2028}' | '\u{2029}' {
      fail invalid(number, "a line has to end with LF or CR LF, not {code_point(char)}")
    }
  }
}

fn code_point(char: Char) -> Text { "U+{Int(char).hex(4).upper_ascii()}" }

fn parse_line(number: Int, content: Str) -> Line {
  (before, after) = content.cut(':')
  heading: Heading = match before.words().list() {
    ["district", name] if after is none => :district(parse_name(number, name))
    ["applicant", name] if after is not none => :applicant(parse_name(number, name), false)
    ["late", name] if after is not none => :applicant(parse_name(number, name), true)
    ["withdraw", name] if after is none => :withdraw(parse_name(number, name))
    ["change", name] if after is not none => :change(parse_name(number, name))
    ["school", name, seats] if after is not none =>
      :school(parse_name(number, name), parse_seats(number, seats))
    ["district", ..] => fail invalid(number, "expected `district NAME`")
    ["applicant", ..] => fail invalid(number, "expected `applicant NAME: SCHOOL...`")
    ["late", ..] => fail invalid(number, "expected `late NAME: SCHOOL...`")
    ["withdraw", ..] => fail invalid(number, "expected `withdraw NAME`")
    ["change", ..] => fail invalid(number, "expected `change NAME: SCHOOL...`")
    ["school", ..] => fail invalid(number, "expected `school NAME SEATS: APPLICANT...`")
    else => fail invalid(
      number,
      "expected `district`, `school`, `applicant`, `late`, `withdraw` or `change`",
    )
  }

  Line { number, heading, ranked: (after else "").words().map(name => copy name) }
}

fn parse_name(line_number: Int, word: Str) -> Name {
  if unprintable_in(word) is some(char) {
    fail invalid(line_number, "a name can't contain the control character {code_point(char)}")
  }

  word
}

fn parse_seats(line_number: Int, word: Str) -> Size {
  if word.parse_digits(10) is some(number) and Size.of(number) is some(seats) { return seats }
  fail invalid(line_number, "{word} isn't a number of seats")
}

fn assign_ids(lines: [Line]) -> Directory {
  claim if succeeds {
    (every _, id in result.applicants { has_applicant(lines, id) })
      and every _, id in result.schools { has_school(lines, id) }
  }

  var directory = Directory {}, applicant_count: Size = 0, school_count: Size = 0
  for at, line in lines {
    invariant directory.districts.size == headcounts(lines[..at]).size
    invariant if headcounts(lines[..at]).last() is some(count) {
      applicant_count == count.applicants and school_count == count.schools
    }

    invariant every _, id in directory.applicants { has_applicant(lines[..at], id) }
    invariant every _, id in directory.schools { has_school(lines[..at], id) }

    if line.heading is not :district(_) and directory.districts.is_empty() {
      fail invalid(line.number, "a `district` line has to come first")
    }

    match line.heading {
      :district(name) => {
        if not directory.districts.add(name) { fail line.repeats("district", name) }
        (applicant_count, school_count) = (0, 0)
      }
      :school(name, _) => {
        id = SchoolId { district: directory.districts.size - 1, number: school_count }
        if directory.schools.put(name, id) is not none { fail line.repeats("school", name) }
        school_count += 1
      }
      :applicant(name, is_late) => {
        id = ApplicantId { district: directory.districts.size - 1, number: applicant_count }
        if directory.applicants.put(name, id) is not none { fail line.repeats("applicant", name) }
        if is_late { directory.late.add(name) }
        applicant_count += 1
      }
      :withdraw(name) => if not directory.withdrawals.has(name) {
        directory.withdrawals[name] = line.number
      }
      :change(name) => if not directory.changes.has(name) { directory.changes[name] = line.number }
    }
  }

  directory
}

fn Directory.attendance_of(self, name: Str) -> Attendance {
  if @late.has(name) { :late } else if @withdrawals.has(name) { :withdraws } else { :stays }
}

// Finds one of this district's first-round applicants, for a line that has them do `action`.
fn Directory.own_applicant(
  self,
  line_number: Int,
  name: Str,
  district: Int,
  action: Str,
) -> ApplicantId {
  id = @applicants.get(name) else fail invalid(line_number, "no applicant is named {name}")
  if @late.has(name) {
    fail invalid(line_number, "{name} applies late, and so can't {action}")
  }

  if id.district != district {
    fail invalid(line_number, "{name} belongs to another district")
  }

  id
}

fn Directory.check_withdrawal(self, line_number: Int, name: Str, district: Int) {
  _ = @own_applicant(line_number, name, district, "withdraw")
  if @withdrawals[name] != line_number {
    fail invalid(line_number, "{name} has already withdrawn, on line {@withdrawals[name]}")
  }
}

fn Directory.check_change(self, line_number: Int, name: Str, district: Int) -> ApplicantId {
  id = @own_applicant(line_number, name, district, "change their list")
  if @withdrawals.get(name) is some(withdrawal) {
    fail invalid(
      line_number,
      "{name} withdraws on line {withdrawal}, and so can't change their list",
    )
  }

  if @changes[name] != line_number {
    fail invalid(line_number, "{name} has already changed their list, on line {@changes[name]}")
  }

  id
}

fn Line.ranking<Id: Key + Copy>(self, ids: Map<Text, Id>, kind: Str) -> Ranking<Id> {
  claim if succeeds {
    every id in result.order {
      any _, known in ids { known == id }
    }
  }

  var order = List<Id>()
  for name in @ranked {
    order.push(ids.get(name) else fail invalid(@number, "no {kind} is named {name}"))
  }

  Ranking.of(order) else fail invalid(@number, "the same {kind} is ranked twice")
}

fn Line.repeats(self, kind: Str, name: Str) -> InvalidLine {
  invalid(@number, "another {kind} is already named {name}")
}

fn invalid(line_number: Int, problem: Str) -> InvalidLine { InvalidLine { line_number, problem } }

// How many applicants and schools each district has, in these lines.
spec data Headcount { applicants: Int, schools: Int }

spec fn headcounts(lines: [Line]) -> [Headcount] {
  line = lines.last() else return []
  before = headcounts(lines[..lines.size - 1])
  if line.heading is :district(_) { return before + [Headcount { applicants: 0, schools: 0 }] }
  last = before.last() else return []
  before.with_item_at(before.size - 1, Headcount {
    applicants: last.applicants + Int(line.heading is :applicant(_, _)),
    schools: last.schools + Int(line.heading is :school(_, _)),
  })
}

spec fn names_only_members_of(district: District, lines: [Line]) -> Bool {
  (every applicant in district.applicants {
    (every id in applicant.choices.order { has_school(lines, id) })
      and if applicant.new_choices is some(list) {
        every id in list.order { has_school(lines, id) }
      } else {
        true
      }
  })
    and every school in district.schools {
      every id in school.ranking.order { has_applicant(lines, id) }
    }
}

spec fn has_applicant(lines: [Line], id: ApplicantId) -> Bool {
  headcounts(lines).get(id.district) is some(count) and id.number < count.applicants
}

spec fn has_school(lines: [Line], id: SchoolId) -> Bool {
  headcounts(lines).get(id.district) is some(count) and id.number < count.schools
}
