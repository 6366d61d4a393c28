// Puts results into words.
import ./market { Market, Placement }

// One line for each applicant, in the order of the market's file.
pub fn placement(market: Market, seats: Placement) -> Text {
  var text = ""
  for district, members in market.districts {
    for number, applicant in members.applicants {
      match seats[district][number] {
        some(school) => text.add("{applicant.name}: {market.school(school).name}\n")
        none => text.add("{applicant.name}: no seat\n")
      }
    }
  }

  text
}
