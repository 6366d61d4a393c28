fn id(number: Size) -> SchoolId { SchoolId { district: 0, number } }

fn search_among_three() -> Search {
  choices = Ranking.of([id(0), id(1), id(2)]) else panic("they all differ")
  Search.new(Applicant { name: "ann", choices })
}

test "each rejection leads to the next choice, and a repeated one to nothing" {
  var search = search_among_three()
  expect search.current() == id(0)
  expect search.move_on(id(0)) == id(1)
  expect search.move_on(id(0)) is none
  expect search.current() == id(1)
  expect search.move_on(id(1)) == id(2)
  expect search.move_on(id(2)) is none
  expect search.current() is none
}

test "the order of the rejections doesn't matter" {
  var search = search_among_three()
  expect search.move_on(id(1)) is none
  expect search.move_on(id(0)) == id(2)
}
