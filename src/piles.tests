// Makes piles for the other tests, and searches them, with the program's own reader and search.
import csv
import ./level { Level }
import ./measures { Forms }
import ./model { Basket }
import ./receipts { Pile, Product, Receipts }
import ./rules { Judged }
import ./search { Found, Limits }
import ./stream { Stream }
import ./tally { Tally }

pub fn parse(
  bytes: [u8],
  piece_bytes: Size = 1 << 16,
  cores: Size = 3,
  separator: csv.Separator = ',',
) -> Pile {
  var stream = Stream(separator, cores, piece_bytes), tallies = List<Tally>()
  _ = stream.add(bytes, true, edit tallies)
  receipts.merge(tallies)
}

pub fn of(baskets: [Basket]) -> Pile { parse(model.as_input(baskets)) }

// Returns each receipt's products, in increasing order.
pub fn numbered(pile: Pile) -> List<List<Product>> {
  var all = List<List<Product>>()
  for portion in pile.portions {
    for batch in portion.batches {
      batch.each_entry((_, number, receipts_begun) => {
        if receipts_begun == 1 { all.push([]) }
        all[all.size - 1].push(portion.products[number])
      })
    }
  }

  expect all.size == pile.receipts.total
  all.map(products => products.sorted())
}

// Returns each receipt's names in order, and the receipts in order too, since a pile has none.
pub fn named(pile: Pile) -> List<Basket> {
  numbered(pile)
    .map(products => products.map(product => copy pile.receipts.names[product]).sorted())
    .sorted()
}

pub const unlimited = Int.max_value()

pub fn search_in(pile: Pile, limits: Limits) -> Found {
  search.find_sets(pile.receipts, pile.portions, limits)
}

// What the later stages begin with.
pub data Searched { receipts: Receipts, levels: List<Level> }

pub fn searched(
  baskets: [Basket],
  min_count: Int,
  max_size: Int,
  max_work: Int = unlimited,
) -> Searched {
  pile = of(baskets)
  found = search_in(pile, Limits { min_count, max_size, max_work })
  Searched { receipts: pile.receipts, levels: found.levels }
}

pub fn Searched.judged(self, keeps_tiers: Bool = false) -> Judged {
  rules.find(@levels, @receipts.total, proof_only([]), keeps_tiers)
}

// The rules have to have been judged with their tiers kept.
pub fn Searched.forms(self, judged: Judged) -> Forms {
  Forms { levels: @levels, tiers: judged.tiers, receipts: @receipts.total, pile: proof_only([]) }
}

// Returns the names of a rule's premise, and that of its product.
pub fn Searched.rule_names(self, set_size: Size, index: Size, position: Size) -> (Basket, Text) {
  var names = @levels[set_size - 1].set(index).map(product => copy @receipts.names[product])
  product = names.remove(position)
  (names, product)
}
