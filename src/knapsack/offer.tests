type Few = Int where 0 <= it <= 5

test "it keeps exactly the offers that no other beats" (values: List<(Few, Few, Few)>) {
  offers = values.map(((time, bytes, saving)) => Offer { time, bytes, saving })
  var expected = List<Offer>()
  for offer in offers {
    is_beaten = offers.any(other => {
      other != offer
        and other.time <= offer.time
        and other.bytes <= offer.bytes
        and other.saving >= offer.saving
    })

    if not is_beaten { expected.push_unique(offer) }
  }

  expect unbeaten(offers, offer => offer)
    == expected.sorted_by(offer => (-Int(offer.saving), offer.time, offer.bytes))
}
