// Makes piles for the other tests, with the program's own reader.
import csv
import ./model { Basket }
import ./receipts { Pile, Product }
import ./stream { Stream }
import ./tally { Tally }

pub fn parse(
  bytes: [u8],
  piece_bytes: Size = 1 << 16,
  cores: Size = 3,
  separator: csv.Separator = ',',
) -> Pile {
  var stream = Stream(separator, cores, piece_bytes), tallies = List<Tally>()
  _ = stream.add(bytes, true, edit tallies)
  receipts.merge(tallies)
}

pub fn of(baskets: [Basket]) -> Pile { parse(model.as_input(baskets)) }

// Returns each receipt's products, in increasing order.
pub fn numbered(pile: Pile) -> List<List<Product>> {
  var all = List<List<Product>>()
  for portion in pile.portions {
    for batch in portion.batches {
      batch.each_entry((_, number, receipts_begun) => {
        if receipts_begun == 1 { all.push([]) }
        all[all.size - 1].push(portion.products[number])
      })
    }
  }

  expect all.size == pile.receipts.total
  all.map(products => products.sorted())
}

// Returns each receipt's names in order, and the receipts in order too, since a pile has none.
pub fn named(pile: Pile) -> List<Basket> {
  numbered(pile)
    .map(products => products.map(product => copy pile.receipts.names[product]).sorted())
    .sorted()
}
