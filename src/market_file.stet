// Reads a market from text such as this:
//
//     district north
//     school oak 2: ann bo    # two seats, and it likes ann best
//     applicant ann: elm oak
//     late bo: oak
//     applicant cy: oak
//     withdraw ann
//     change cy: elm oak
import ./market {
  Applicant, ApplicantId, Attendance, District, Market, Name, Ranking, School, SchoolId,
  unprintable_in,
}

const byte_order_mark = "\u{feff}"

pub data InvalidLine { line_number: Int, problem: Text }

type Heading =
  | district(Name)
  | school(name: Name, seats: Size)
  | applicant(name: Name, is_late: Bool)
  | withdraw(Name)
  | change(Name)

// One line of the file. `ranked` is what follows its colon.
data Line { number: Int, heading: Heading, ranked: Str }

// A school or an applicant, and the line that introduces them.
data Member<Id> { id: Id, line: read Line }

data Directory {
  districts: Set<Text> = Set(),
  applicants: Map<Text, Member<ApplicantId>> = Map(),
  schools: Map<Text, Member<SchoolId>> = Map(),
}

// A request is a `withdraw` or a `change` line. This has the first of each for a name, unchecked.
data Requests {
  withdrawals: Map<Text, Int> = Map(),  // each line's number
  changes: Map<Text, Change> = Map(),
}

data Change { line_number: Int, list: NewList }

// A bad list isn't refused until its own line is checked, since another mistake may be above it.
type NewList = valid(Frozen<Ranking<SchoolId>>) | invalid(InvalidLine)

// Each pass goes down the whole file, so their order decides which of several mistakes is reported.
pub fn parse(text: Str) -> Market {
  lines = parse_lines(text)

  // A list may name someone further down the file, and a request may be below its applicant.
  directory = assign_ids(lines)
  requests = collect_requests(lines, directory)
  Market(build_districts(lines, directory, requests))
}

fn parse_lines(text: Str) -> List<Line> {
  var lines = List<Line>()
  for index, line in text.trim_prefix(byte_order_mark).lines() {
    refuse_line_breaks(index + 1, line)
    (content, _) = line.cut('#')
    if not content.is_blank() { lines.push(parse_line(index + 1, content)) }
  }

  lines
}

// Some editors start a new line at these characters and others don't, so there's no telling whether
// what follows one is still part of a comment.
fn refuse_line_breaks(number: Int, line: Str) {
  for char in line.trim().chars {
    if char is '\r' | '\u{b}' | '\u{c}' | '\u{85}' | '\u{2028}' | '\u{2029}' {
      fail invalid(number, "a line has to end with LF or CR LF, not {code_point(char)}")
    }
  }
}

fn code_point(char: Char) -> Text { "U+{Int(char).hex(4).upper_ascii()}" }

fn parse_line(number: Int, content: Str) -> Line {
  (before, after) = content.cut(':')
  heading: Heading = match before.words().list() {
    ["district", name] if after is none => :district(parse_name(number, name))
    ["applicant", name] if after is not none => :applicant(parse_name(number, name), false)
    ["late", name] if after is not none => :applicant(parse_name(number, name), true)
    ["withdraw", name] if after is none => :withdraw(parse_name(number, name))
    ["change", name] if after is not none => :change(parse_name(number, name))
    ["school", name, seats] if after is not none =>
      :school(parse_name(number, name), parse_seats(number, seats))
    ["district", ..] => fail invalid(number, "expected `district NAME`")
    ["applicant", ..] => fail invalid(number, "expected `applicant NAME: SCHOOL...`")
    ["late", ..] => fail invalid(number, "expected `late NAME: SCHOOL...`")
    ["withdraw", ..] => fail invalid(number, "expected `withdraw NAME`")
    ["change", ..] => fail invalid(number, "expected `change NAME: SCHOOL...`")
    ["school", ..] => fail invalid(number, "expected `school NAME SEATS: APPLICANT...`")
    else => fail invalid(
      number,
      "expected `district`, `school`, `applicant`, `late`, `withdraw` or `change`",
    )
  }

  Line { number, heading, ranked: after else "" }
}

fn parse_name(line_number: Int, word: Str) -> Name {
  if unprintable_in(word) is some(char) {
    fail invalid(line_number, "a name can't contain the control character {code_point(char)}")
  }

  word
}

fn parse_seats(line_number: Int, word: Str) -> Size {
  if word.parse_digits(10) is some(number) and Size.of(number) is some(seats) { return seats }
  fail invalid(line_number, "{word} isn't a number of seats")
}

fn assign_ids(lines: [Line]) -> Directory {
  claim if succeeds { is_directory_of(result, lines) }

  var directory = Directory {}, applicant_count: Size = 0, school_count: Size = 0
  for at, line in lines {
    invariant directory.districts.size == headcounts(lines[..at]).size
    invariant if headcounts(lines[..at]).last() is some(count) {
      applicant_count == count.applicants and school_count == count.schools
    }

    invariant is_directory_of(directory, lines[..at])

    if line.heading is not :district(_) and directory.districts.is_empty() {
      fail invalid(line.number, "a `district` line has to come first")
    }

    match line.heading {
      :district(name) => {
        if not directory.districts.add(name) { fail line.repeats("district", name) }
        (applicant_count, school_count) = (0, 0)
      }
      :school(name, _) => {
        id = SchoolId { district: directory.districts.size - 1, number: school_count }
        if directory.schools.put(name, Member { id, line }) is not none {
          fail line.repeats("school", name)
        }

        school_count += 1
      }
      :applicant(name, _) => {
        id = ApplicantId { district: directory.districts.size - 1, number: applicant_count }
        if directory.applicants.put(name, Member { id, line }) is not none {
          fail line.repeats("applicant", name)
        }

        applicant_count += 1
      }
      :withdraw(_) | :change(_) => {}
    }
  }

  directory
}

fn collect_requests(lines: [Line], directory: Directory) -> Requests {
  proved require is_directory_of(directory, lines)
  claim asks_only_for_schools_of(result, lines)

  var requests = Requests {}
  for line in lines {
    match line.heading {
      :withdraw(name) if not requests.withdrawals.has(name) =>
        requests.withdrawals[name] = line.number
      :change(name) if not requests.changes.has(name) => requests.changes[name] = Change {
        line_number: line.number,
        list: line.new_list(directory),
      }
      else => {}
    }
  }

  requests
}

fn Line.new_list(self, directory: Directory) -> NewList {
  list = @ranking(directory.schools, "school") catch problem { return :invalid(problem) }
  :valid(Frozen.of(list))
}

// Refuses the first line that has a bad list, withdrawal or change.
fn build_districts(lines: [Line], directory: Directory, requests: Requests) -> List<District> {
  proved require is_directory_of(directory, lines), asks_only_for_schools_of(requests, lines)
  claim if succeeds {
    every district in result { district.ranks_only_members_of(result) }
  }

  var districts = List<District>()
  for at, line in lines {
    invariant districts.size == headcounts(lines[..at]).size
    invariant every i, count in headcounts(lines[..at]) {
      districts[i].applicants.size == count.applicants
        and districts[i].schools.size == count.schools
    }

    invariant every district in districts { names_only_members_of(district, lines) }

    current = districts.size - 1
    match line.heading {
      :district(name) => districts.push(District { name, applicants: [], schools: [] })
      :school(name, seats) => {
        ranking = line.ranking(directory.applicants, "applicant")
        districts[current].schools.push(School { name, seats, ranking })
      }
      :applicant(name, is_late) => districts[current].applicants.push(Applicant {
        name,
        choices: line.ranking(directory.schools, "school"),
        attendance: if is_late { :late } else { requests.attendance_of(name) },
        new_choices: requests.new_choices_of(name),
      })
      :withdraw(name) => {
        directory.check_own_applicant(line.number, name, current, "withdraw")
        requests.check_withdrawal(line.number, name)
      }
      :change(name) => {
        directory.check_own_applicant(line.number, name, current, "change their list")
        requests.check_change(line.number, name)
      }
    }
  }

  districts
}

fn Requests.attendance_of(self, name: Str) -> Attendance {
  if @withdrawals.has(name) { :withdraws } else { :stays }
}

fn Requests.new_choices_of(self, name: Str) -> Frozen<Ranking<SchoolId>>? {
  if @changes.get(name)?.list is some(:valid(list)) { list } else { none }
}

// Only one of this district's first-round applicants may do `action`.
fn Directory.check_own_applicant(self, line_number: Int, name: Str, district: Int, action: Str) {
  applicant = @applicants.get(name) else fail invalid(line_number, "no applicant is named {name}")
  if applicant.line.heading is :applicant(_, is_late) and is_late {
    fail invalid(line_number, "{name} applies late, and so can't {action}")
  }

  if applicant.id.district != district {
    fail invalid(line_number, "{name} belongs to another district")
  }
}

fn Requests.check_withdrawal(self, line_number: Int, name: Str) {
  if @withdrawals[name] != line_number {
    fail invalid(line_number, "{name} has already withdrawn, on line {@withdrawals[name]}")
  }
}

fn Requests.check_change(self, line_number: Int, name: Str) {
  if @withdrawals.get(name) is some(withdrawal) {
    fail invalid(
      line_number,
      "{name} withdraws on line {withdrawal}, and so can't change their list",
    )
  }

  first = @changes[name]
  if first.line_number != line_number {
    fail invalid(line_number, "{name} has already changed their list, on line {first.line_number}")
  }

  if first.list is :invalid(problem) { fail problem }
}

fn Line.ranking<Id: Key + Copy>(self, members: Map<Text, Member<Id>>, kind: Str) -> Ranking<Id> {
  claim if succeeds {
    every id in result.order {
      any _, member in members { member.id == id }
    }
  }

  var order = List<Id>()
  for name in @ranked.words() {
    order.push(members.get(name)?.id else fail invalid(@number, "no {kind} is named {name}"))
  }

  Ranking.of(order) else fail invalid(@number, "the same {kind} is ranked twice")
}

fn Line.repeats(self, kind: Str, name: Str) -> InvalidLine {
  invalid(@number, "another {kind} is already named {name}")
}

fn invalid(line_number: Int, problem: Str) -> InvalidLine { InvalidLine { line_number, problem } }

// The rest of this file is for the proof that everyone on a list exists.

// How many applicants and schools each district has, in these lines.
spec data Headcount { applicants: Int, schools: Int }

spec fn headcounts(lines: [Line]) -> [Headcount] {
  line = lines.last() else return []
  before = headcounts(lines[..lines.size - 1])
  if line.heading is :district(_) { return before + [Headcount { applicants: 0, schools: 0 }] }
  last = before.last() else return []
  before.with_item_at(before.size - 1, Headcount {
    applicants: last.applicants + Int(line.heading is :applicant(_, _)),
    schools: last.schools + Int(line.heading is :school(_, _)),
  })
}

spec fn is_directory_of(directory: Directory, lines: [Line]) -> Bool {
  (every _, applicant in directory.applicants { has_applicant(lines, applicant.id) })
    and every _, school in directory.schools { has_school(lines, school.id) }
}

spec fn asks_only_for_schools_of(requests: Requests, lines: [Line]) -> Bool {
  every _, change in requests.changes {
    if change.list is :valid(list) {
      every id in list.order { has_school(lines, id) }
    }
  }
}

spec fn names_only_members_of(district: District, lines: [Line]) -> Bool {
  (every applicant in district.applicants {
    (every id in applicant.choices.order { has_school(lines, id) })
      and if applicant.new_choices is some(list) {
        every id in list.order { has_school(lines, id) }
      } else {
        true
      }
  })
    and every school in district.schools {
      every id in school.ranking.order { has_applicant(lines, id) }
    }
}

spec fn has_applicant(lines: [Line], id: ApplicantId) -> Bool {
  headcounts(lines).get(id.district) is some(count) and id.number < count.applicants
}

spec fn has_school(lines: [Line], id: SchoolId) -> Bool {
  headcounts(lines).get(id.district) is some(count) and id.number < count.schools
}
