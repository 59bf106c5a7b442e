// Prices the water that a reading charges, and divides it among those who bore it.
import decimal
import json { Json }
import sql { Row }
import ./bearers { Payer }
import ./values { Lot }

pub type Litres = Int where 0 <= it <= 1_000_000_000_000

// Dollars a kilolitre.
pub type Rate = Decimal(4)
pub type Price = Rate where 0 <= it <= 100

// A litre at the lowest price, $0.0001 a kilolitre, costs one such part of a cent.
const parts_of_a_cent = 100_000

pub data Charge is Json, Row { lot: Lot, customer_id: Int, litres: Int, cents: Int }

// `charged` is the litres that this one reading charges, and `cents` is their price.
pub data Bill { used: Int = 0, charged: Int = 0, cents: Int = 0, charges: List<Charge> = [] }

// Since a meter's first reading: how far its dial has advanced, and the litres that it and the
// meters below have charged so far.
pub data Balance { advance: Litres, charged_here_and_below: Size }

// `used` is the dial's advance since the previous reading. There has to be a weight.
pub fn bill(used: Litres, balance: Balance, price: Price, weights: Map<Payer, Int>) -> Bill {
  claim result.charges.sum(line => line.litres) == result.charged
  claim result.charges.sum(line => line.cents) == result.cents

  // No litre that has been charged is charged again, and every other is.
  claim result.used == used
  claim balance.charged_here_and_below + result.charged
    == max(balance.advance, balance.charged_here_and_below)

  // The price is to the nearest cent, and a half goes up.
  claim -50_000 < result.cents * 100_000 - result.charged * price.units <= 50_000

  // Each payer has one line, which is within a litre and a cent of its weight's part.
  claim result.charges.size == weights.size
  claim every payer, _ in weights {
    any line in result.charges { line.payer() == payer }
  }

  claim every line in result.charges {
    weights.get(line.payer()) is some(weight)
      and is_in_proportion(line.litres, result.charged, weight, weights.values().sum())
      and is_in_proportion(line.cents, result.cents, weight, weights.values().sum())
  }

  charged = max(balance.advance - balance.charged_here_and_below, 0)
  cents = (charged * price.units + parts_of_a_cent / 2) / parts_of_a_cent
  payers = weights.keys().sorted_by(payer => (payer.lot[..], payer.customer_id))
  in_order = payers.map(payer => weights[payer])
  prove in_order.sum() == weights.values().sum()
  litres_each = decimal.split_by_weights(charged, in_order) else panic("someone bore the water")
  cents_each = decimal.split_by_weights(cents, in_order) else panic("someone bore the water")
  charges = List.filled_by(payers.size, i => Charge {
    lot: payers[i].lot,
    customer_id: payers[i].customer_id,
    litres: litres_each[i],
    cents: cents_each[i],
  })

  Bill { used, charged, cents, charges }
}

// ## Terms for claims

spec fn Charge.payer(self) -> Payer { Payer { lot: @lot, customer_id: @customer_id } }

spec fn is_in_proportion(part: Int, amount: Int, weight: Int, whole: Int) -> Bool {
  -whole < part * whole - amount * weight < whole
}
