// Makes piles for the other tests, with the program's own reader.
import ./input { Stream }
import ./model { Basket }
import ./receipts { Receipts }

pub fn parse(bytes: [u8], piece_bytes: Size = 1 << 16) -> Receipts {
  var stream = Stream(',', 3, piece_bytes)
  _ = stream.add(bytes, true)
  stream.finish()
}

pub fn of(baskets: [Basket]) -> Receipts { parse(model.as_input(baskets)) }

// Returns each receipt's names in order, and the receipts in order too, since a pile has none.
pub fn named(pile: Receipts) -> List<Basket> {
  List
    .filled_by(pile.total(), receipt => {
      pile.products_on(receipt).map(product => copy pile.names[product]).sorted()
    })
    .sorted()
}
