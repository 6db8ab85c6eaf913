// No word is a signature word of two neighborhoods. As in study_laws.stet, the law is a function
// that makes the Places screen's own calls, and the page never runs it.
import ./contrast { Contrast, elsewhere, is_ahead, signature }
import ./ranking { Listing, Place }
import ./saturation { volunteers_of }

pub fn signatures_of_two(
  listings: [Listing],
  a: Size,
  b: Size,
) -> (List<Contrast>, List<Contrast>) {
  claim every one in result.0 {
    every other in result.1 { one.word != other.word }
  }

  places = ranking.by_neighborhood(listings)
  if a == b or max(a, b) >= places.size { return ([], []) }
  (
    signature_against(listings, places[a], places[b]),
    signature_against(listings, places[b], places[a]),
  )
}

// A place's signature words, with what's known of them in one other place.
fn signature_against(listings: [Listing], place: Place, rival: Place) -> List<Contrast> {
  proved require place.name != rival.name and not rival.listings.is_empty()
  proved require rival.listings == listings.filter(it => it.neighborhood == rival.name)
  claim every found in result {
    volunteers_of(place.listings, found.word) >= 2
      and is_ahead(place.listings, rival.listings, found.word)
  }

  others = elsewhere(listings, place.name)
  prove others.filter(it => it.neighborhood == rival.name) == rival.listings
  signature(place.listings, others)
}
