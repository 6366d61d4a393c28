import ./market { SchoolId }
import ./market_file

const two_districts = """
  district north
  school oak 1: bo ann
  applicant ann: oak elm
  applicant cy:
  district south
  school elm 1: bo
  applicant bo: oak
  """

const ann = ApplicantId { district: 0, number: 0 }
const bo = ApplicantId { district: 1, number: 0 }
const oak = SchoolId { district: 0, number: 0 }
const elm = SchoolId { district: 1, number: 0 }

fn ledger_of(district: Size) -> Ledger {
  Ledger(district, market_file.parse(two_districts).districts[district])
}

test "the balances add up to 0 only at the end of a chain of rejections" {
  var north = ledger_of(0), south = ledger_of(1)
  expect north.current_applications() == [application(ann, oak)]
  expect south.current_applications() == [application(bo, oak)]
  expect (north.balance, south.balance) == (1, 1)

  expect north.receive(application(ann, oak)) is none
  expect north.receive(application(bo, oak)) == rejection(ann, oak)
  expect north.receive(rejection(ann, oak)) == application(ann, elm)
  expect south.receive(application(ann, elm)) == rejection(ann, elm)
  expect (north.balance, south.balance) == (0, 1)

  expect north.receive(rejection(ann, elm)) is none
  expect (north.balance, south.balance) == (-1, 1)
  expect north.current_applications().is_empty()
}

test "a notice that comes again changes nothing" {
  var north = ledger_of(0)
  notices = [application(ann, oak), application(bo, oak), rejection(ann, oak), rejection(ann, elm)]
  for notice in notices {
    expect not north.has_received(notice)
    _ = north.receive(notice)
  }

  for notice in notices {
    expect north.has_received(notice)
    expect north.receive(notice) is none
    expect north.balance == -1
  }
}
