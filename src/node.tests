import ./market_file
import ./notice { application, rejection }

// These tests run the north's node, and play the south.
const two_districts = """
  district north
  school oak 1: bo ann
  applicant ann: oak elm
  district south
  school elm 1: ann
  applicant bo: oak
  """

const north: Size = 0
const south: Size = 1
const ann = ApplicantId { district: north, number: 0 }
const bo = ApplicantId { district: south, number: 0 }
const oak = SchoolId { district: north, number: 0 }
const elm = SchoolId { district: south, number: 0 }

fn start_north(journal: Journal) -> Node {
  Node.start(north, market_file.parse(two_districts).districts[north], 2, journal)
}

fn Node.sends(edit self, edit journal: Journal) -> List<(Size, Message)> {
  @commit(edit journal).map(envelope => (envelope.to, envelope.message))
}

fn Node.retries(edit self, edit journal: Journal) -> List<(Size, Message)> {
  @retry()
  @sends(edit journal)
}

test "a notice is repeated until its receipt comes" {
  var journal = Journal {}, node = start_north(journal)
  for _ in 0..2 {
    expect node.retries(edit journal)
      == [(north, :notice(application(ann, oak))), (south, :question)]
  }

  node.receive(north, :receipt(application(ann, oak)))
  expect node.retries(edit journal) == [(south, :question)]
}

test "a node asks for balances less and less often, but never puts off a notice" {
  members = market_file.parse(two_districts).districts[north]
  var journal = Journal {}, node = Node.start(north, members, 4, journal), asked_at = List<Int>()
  for retry in 1..=45 {
    sent = node.retries(edit journal)
    expect sent[0] == (north, :notice(application(ann, oak)))
    if sent.size > 1 {
      expect sent[1..] == [(1, :question), (2, :question), (3, :question)]
      asked_at.push(retry)
    }
  }

  // With four districts, it ends up asking on every fourth retry.
  expect asked_at == [1, 2, 3, 4, 5, 6, 7, 8, 10, 12, 14, 16, 19, 22, 25, 29, 33, 37, 41, 45]
}

test "a repeated notice is saved once, and gets a receipt each time" {
  var journal = Journal {}, node = start_north(journal)
  for _ in 0..2 {
    node.receive(south, :notice(application(bo, oak)))
    expect node.sends(edit journal) == [(south, :receipt(application(bo, oak)))]
    expect journal.notices == [application(bo, oak)]
  }
}

test "a rejection that was saved but never sent goes out after a restart" {
  var journal = Journal { notices: [application(ann, oak), application(bo, oak)] }
  var node = start_north(journal)
  expect node.retries(edit journal).has((north, :notice(rejection(ann, oak))))
}

test "offers aren't final while an application is on its way, and then survive a restart" {
  var journal = Journal {}, node = start_north(journal)

  // Ann holds the seat at oak, and the north has nothing left to do. But bo has yet to arrive.
  node.receive(north, :notice(application(ann, oak)))
  _ = node.commit(edit journal)
  expect node.final_offers() is none
  node.receive(south, :balance(1))
  _ = node.commit(edit journal)
  expect node.final_offers() is none

  node.receive(south, :notice(application(bo, oak)))
  node.receive(north, :notice(rejection(ann, oak)))
  _ = node.commit(edit journal)
  expect node.final_offers() is none

  // Elm has taken ann. The south's older balance arrives last, and is ignored.
  node.receive(south, :balance(0))
  node.receive(south, :balance(1))
  expect node.final_offers() is none and node.final_rosters() is none
  _ = node.commit(edit journal)
  expect node.final_offers() is some(offers) and offers == [elm]

  node = start_north(journal)
  expect node.final_offers() is some(offers) and offers == [elm]
  expect node.final_rosters() is some(rosters) and rosters == [[bo]]

  // It has nothing more to ask, but the south may still need its answer.
  node.receive(south, :question)
  expect node.retries(edit journal) == [(south, :balance(0))]
}
