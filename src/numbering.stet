// The files that `review` gave numbers to. A question's offers are kept up to date, so a place in
// the ledger's list may have gone to another file by the time that the registrar answers.
import bytes { Bytes }
import ./ledger { Link }
import ./sighting { Sighting }

// It's kept as text, since a number that's too large for an Int is still no wrong command line.
pub type OfferNumber = Text where is_offer_number(it), "expected a whole number from 1 up"

fn is_offer_number(text: Str) -> Bool {
  text.bytes.all(c => c.is_digit()) and text.bytes.any(c => c != '0')
}

pub data Numbering { questions: Map<Text, Question> = Map() }

// A history grows when a question opens or closes, and not in between. So its size tells this
// question from a later one about the same reference.
pub data Question { history_size: Int, offers: List<Sighting> }

pub Numbering is Bytes { is_saved = true }

pub fn Numbering.of(links: Map<Text, Link>) -> Numbering {
  claim every reference, link in links {
    if link.status is :in_doubt(_, offers) {
      result.questions.get(reference) == Question { history_size: link.history.size, offers }
    }
  }

  var questions = Map<Text, Question>()
  for reference, link in links {
    if link.status is :in_doubt(_, offers) {
      questions[reference] = Question { history_size: link.history.size, offers }
    }
  }

  Numbering { questions }
}

pub fn Question.offer(self, number: OfferNumber) -> Sighting? {
  n = try number.to_int()
  if 1 <= n <= @offers.size { @offers[n - 1] } else { none }
}
