// The new card writer. legacy/card.h describes the layout.

pub const card_size = 64
pub const max_doses = 12
pub const max_dose_steps = 65_535
pub const max_batches = 65_535

const magic = 'B'
const version = 1
const product_size = 8
const product_characters = ascii_set("ABCDEFGHIJKLMNOPQRSTUVWXYZ0123456789-")

pub type Product = Text
  where 1 <= it.size <= product_size and it.bytes.all(byte => product_characters.has(byte)),
    "must be 1 to 8 capitals, digits or dashes"

pub type IngredientCode = Int where 1 <= it <= 4095
pub type ScaleNumber = Int where 0 <= it <= 15
pub type DoseSteps = Int where 1 <= it <= max_dose_steps
pub type BatchNumber = Int where 1 <= it <= max_batches

// One dosing step: a single load of an ingredient, counted in the steps of its scale.
pub data Dose { ingredient: IngredientCode, scale: ScaleNumber, steps: DoseSteps }

pub type Doses = List<Dose> where 1 <= it.size <= max_doses

pub data Card { product: Product, number: BatchNumber, batches: BatchNumber, doses: Doses }
  where number <= batches

spec fn word_at(bytes: [u8], at: Int) -> Int {
  if 0 <= at < bytes.size - 1 { bytes[at] * 256 + bytes[at + 1] } else { -1 }
}

// Whether a card's bytes have everything where legacy/card.h puts it, leaving the checksum aside.
// The numbers are copied from there, so that a slip in a constant above can't change them too.
pub spec fn Card.is_packed_in(self, bytes: [u8]) -> Bool {
  bytes.size == 64
    and bytes[0] == 'B'
    and bytes[1] == 16 + @doses.size
    and (every at in 0..8 {
      bytes[2 + at] == if at < @product.size { @product[at] } else { ' ' }
    })
    and word_at(bytes, 10) == @number
    and word_at(bytes, 12) == @batches
    and (every at, dose in @doses { dose.is_packed_in(bytes, 14 + 4 * at) })
    and every at in 14 + 4 * @doses.size..62 { bytes[at] == 0 }
}

spec fn Dose.is_packed_in(self, bytes: [u8], at: Int) -> Bool {
  word_at(bytes, at) == @ingredient * 16 + @scale and word_at(bytes, at + 2) == @steps
}

pub fn Card.pack(self) -> List<u8> {
  claim @is_packed_in(result)

  var bytes: List<u8> = [magic, u8((version << 4) | @doses.size)]
  bytes.extend(@product.pad_end(product_size))
  bytes.put_be16(u16(@number))
  bytes.put_be16(u16(@batches))
  for done, dose in @doses {
    invariant bytes.size == 14 + 4 * done
    invariant every at in 0..done { @doses[at].is_packed_in(bytes, 14 + 4 * at) }

    bytes.put_be16(u16((dose.ingredient << 4) | dose.scale))
    bytes.put_be16(u16(dose.steps))
  }

  bytes.grow_to(card_size - 2, 0)
  bytes.put_be16(checksum(bytes))
  bytes
}

// CRC-16/CCITT-FALSE.
fn checksum(bytes: [u8]) -> u16 {
  var crc: u16 = 0xffff
  for byte in bytes {
    crc ^= u16(byte) << 8
    for _ in 0..8 {
      crc = if crc >= 0x8000 { (crc <<% 1) ^ 0x1021 } else { crc << 1 }
    }
  }

  crc
}
