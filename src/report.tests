import ./market { ApplicantId, SchoolId }
import ./market_file
import ./node { Envelope }
import ./notice { application, rejection }
import ./simulation { Fate }

const ann = ApplicantId { district: 0, number: 0 }
const oak = SchoolId { district: 1, number: 0 }

fn trace_line(happened: Event) -> Text {
  two_districts = "district north\napplicant ann: oak\ndistrict south\nschool oak 1: ann"
  event(market_file.parse(two_districts), 42, happened)
}

test trace_line {
  :started(1)       => "   42 south starts"
  :saved(0, 1)      => "   42 north saves 1 notice"
  :saved(1, 3)      => "   42 south saves 3 notices"
  :crashed(1, 2, 5) => "   42 south crashes, having saved 2 of 5 new notices"
  :closed(1)        => "   42 south makes its offers final"
}

fn packet_line(fate: Fate, message: Message) -> Text {
  trace_line(:packet(fate, 7, Envelope { from: 1, to: 0, message }))
}

test packet_line {
  :sent, :notice(rejection(ann, oak))         => "   42 #7 sent south > north: oak rejects ann"
  :delivered, :receipt(application(ann, oak)) => "   42 #7 delivered south > north: receipt for (ann applies to oak)"
  :missed, :question                          => "   42 #7 missed south > north: what's your balance?"
  :repeated, :balance(-2)                     => "   42 #7 repeated south > north: my balance is -2"
}
