// Prices the water that a reading charges, and divides it among those who bore it.
import decimal
import json { Json }
import sql { Row }
import ./bearers { Payer }
import ./values { Lot }

pub type Litres = Int where 0 <= it <= 1_000_000_000_000

// Dollars a kilolitre.
pub type Rate = Decimal(4)
pub type Price = Rate where 0 <= it <= 100

// A litre at the lowest price, $0.0001 a kilolitre, costs one such part of a cent.
const parts_of_a_cent = 100_000

pub data Charge is Json, Row { lot: Lot, customer_id: Int, litres: Int, cents: Int }

pub data Bill { used: Int = 0, charged: Int = 0, cents: Int = 0, charges: List<Charge> = [] }

// `below` is the litres that the meters below have charged for the same days. There has to be a
// weight.
pub fn bill(used: Litres, below: Size, price: Price, weights: Map<Payer, Int>) -> Bill {
  charged = max(used - below, 0)
  cents = (charged * price.units + parts_of_a_cent / 2) / parts_of_a_cent
  payers = weights.keys().sorted_by(payer => (payer.lot[..], payer.customer_id))
  in_order = payers.map(payer => weights[payer])
  litres_each = decimal.split_by_weights(charged, in_order) else panic("someone bore the water")
  cents_each = decimal.split_by_weights(cents, in_order) else panic("someone bore the water")
  charges = List.filled_by(payers.size, i => Charge {
    lot: payers[i].lot,
    customer_id: payers[i].customer_id,
    litres: litres_each[i],
    cents: cents_each[i],
  })

  Bill { used, charged, cents, charges }
}
