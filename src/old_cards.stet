// The older card writer and reader in legacy/. old_cards.c answers the port.

// The milligrams in one step of each scale, by its number, or 0 if there's no such scale.
pub type Resolutions = [Int; 16]

pub data Weighing { ingredient: u16, scale: u8, milligrams: Int }

// A batch as the old code sees it, in weights and not in scale steps.
pub data View { product: Text, number: u16, batches: u16, weighings: List<Weighing> }

pub type Refusal =
  | bad_size
  | bad_version
  | bad_checksum
  | bad_product
  | bad_batch
  | bad_dose_count
  | bad_ingredient
  | bad_scale
  | bad_weight

pub port OldCards {
  write(resolutions: Resolutions, view: View) readonly -> List<u8> fails Refusal
  read(resolutions: Resolutions, card: [u8]) readonly -> View fails Refusal
}
