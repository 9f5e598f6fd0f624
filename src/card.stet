// The new card writer. legacy/card.h describes the layout.

pub const card_size = 64
pub const max_doses = 12
pub const max_dose_steps = 65_535
pub const max_batches = 65_535

const magic = 'B'
const version = 1
const product_size = 8
const product_characters = ascii_set("ABCDEFGHIJKLMNOPQRSTUVWXYZ0123456789-")

pub type Product = Text
  where 1 <= it.size <= product_size and it.bytes.all(byte => product_characters.has(byte)),
    "must be 1 to 8 capitals, digits or dashes"

pub type IngredientCode = Int where 1 <= it <= 4095
pub type ScaleNumber = Int where 0 <= it <= 15
pub type DoseSteps = Int where 1 <= it <= max_dose_steps
pub type BatchNumber = Int where 1 <= it <= max_batches

// One dosing step: a single load of an ingredient, counted in the steps of its scale.
pub data Dose { ingredient: IngredientCode, scale: ScaleNumber, steps: DoseSteps }

pub type Doses = List<Dose> where 1 <= it.size <= max_doses

pub data Card { product: Product, number: BatchNumber, batches: BatchNumber, doses: Doses }
  where number <= batches

pub fn Card.pack(self) -> List<u8> {
  var bytes: List<u8> = [magic, u8((version << 4) | @doses.size)]
  bytes.extend(@product.pad_end(product_size))
  bytes.put_be16(u16(@number))
  bytes.put_be16(u16(@batches))
  for dose in @doses {
    bytes.put_be16(u16((dose.ingredient << 4) | dose.scale))
    bytes.put_be16(u16(dose.steps))
  }

  bytes.grow_to(card_size - 2, 0)
  bytes.put_be16(checksum(bytes))
  bytes
}

// CRC-16/CCITT-FALSE.
fn checksum(bytes: [u8]) -> u16 {
  var crc: u16 = 0xffff
  for byte in bytes {
    crc ^= u16(byte) << 8
    for _ in 0..8 {
      crc = if crc >= 0x8000 { (crc <<% 1) ^ 0x1021 } else { crc << 1 }
    }
  }

  crc
}
