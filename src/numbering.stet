// The files that `review` gave numbers to. A question's offers are kept up to date, so a place in
// the ledger's list may have gone to another file by the time that the registrar answers.
import bytes { Bytes }
import error
import ./ledger { Link }
import ./sighting { Sighting }

// It's kept as text, since a number that's too large for an Int is still no wrong command line.
pub type OfferNumber = Text where is_offer_number(it), "N has to be a whole number from 1 up"

fn is_offer_number(text: Str) -> Bool {
  text.bytes.all(c => c.is_digit()) and text.bytes.any(c => c != '0')
}

pub data Numbering { questions: Map<Text, Question> = Map() }

// A history grows when a question opens or closes, and not in between. So its size tells this
// question from a later one about the same reference.
pub data Question { history_size: Int, offers: List<Sighting> }

pub Numbering is Bytes { is_saved = true }

pub fn Numbering.of(links: Map<Text, Link>) -> Numbering {
  var questions = Map<Text, Question>()
  for reference, link in links {
    if link.status is :in_doubt(_, offers) {
      questions[reference] = Question { history_size: link.history.size, offers }
    }
  }

  Numbering { questions }
}

// Returns the file that had this number in the question that's open on `link`.
pub fn Numbering.offer(self, reference: Str, link: Link, number: OfferNumber) -> Sighting {
  if link.doubt() is none { fail error.other("{reference} isn't in doubt") }
  if @questions.get(reference) is some(question) and question.history_size == link.history.size {
    if number.to_int() is some(n) and 1 <= n <= question.offers.size {
      return question.offers[n - 1]
    }

    fail error.other("{reference} had no offer {number} in the last review")
  }

  fail error.other("the offers for {reference} have no numbers yet; run review")
}
