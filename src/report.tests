import ./market { ApplicantId, SchoolId }
import ./market_file
import ./node { Envelope }
import ./notice { application, rejection }
import ./simulation { Fate }

const ann = ApplicantId { district: 0, number: 0 }
const oak = SchoolId { district: 1, number: 0 }

fn trace_line(happened: Event) -> Text {
  two_districts = "district north\napplicant ann: oak\ndistrict south\nschool oak 1: ann"
  event(market_file.parse(two_districts), 42, happened)
}

test trace_line {
  :started(1)         => "   42 south starts"
  :saved(0, 1)        => "   42 north saves 1 notice"
  :saved(1, 3)        => "   42 south saves 3 notices"
  :crashed(1, 2, 5)   => "   42 south crashes, having saved 2 of 5 new notices"
  :closed(:first, 1)  => "   42 south makes its offers final"
  :closed(:second, 1) => "   42 south makes its second offers final"
}

fn packet_line(fate: Fate, message: Message) -> Text {
  trace_line(:packet(fate, 7, :first, Envelope { from: 1, to: 0, message }))
}

test packet_line {
  :sent, :notice(rejection(ann, oak))         => "   42 #7 sent south > north: oak rejects ann"
  :delivered, :receipt(application(ann, oak)) => "   42 #7 delivered south > north: receipt for (ann applies to oak)"
  :missed, :question                          => "   42 #7 missed south > north: what's your balance?"
  :repeated, :balance(-2)                     => "   42 #7 repeated south > north: my balance is -2"
}

test "where there are two rounds, a packet's line says which it belongs to" {
  two_rounds = market_file.parse("district north\nlate ann: oak\ndistrict south\nschool oak 1: ann")
  envelope = Envelope { from: 1, to: 0, message: :notice(rejection(ann, oak)) }
  expect event(two_rounds, 42, :packet(:sent, 7, :first, envelope))
    == "   42 #7 sent south > north: [round 1] oak rejects ann"
  expect event(two_rounds, 42, :packet(:lost, 8, :second, envelope))
    == "   42 #8 lost south > north: [round 2] oak rejects ann"
}
