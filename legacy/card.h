/* The older writer and reader of mixer batch cards.
 *
 * A card is 64 bytes. Numbers are big-endian.
 *
 *   0       'B'
 *   1       version (high 4 bits), and how many dosing steps are in use (low 4 bits)
 *   2-9     product code, of capitals, digits and '-', padded with spaces
 *   10-11   this batch's number, from 1
 *   12-13   how many batches the order has
 *   14-61   12 dosing steps, of which the unused ones are zero. Each has
 *             12 bits  ingredient code, from 1
 *              4 bits  scale number, where 0 is a hand addition
 *             16 bits  count of that scale's steps, from 1
 *   62-63   CRC-16/CCITT-FALSE of bytes 0-61
 *
 * A card holds counts and not weights, so both functions need the plant's resolutions.
 */
#ifndef CARD_H
#define CARD_H

#include <stddef.h>
#include <stdint.h>

#define CARD_SIZE 64
#define CARD_DOSES 12
#define CARD_SCALES 16
#define CARD_PRODUCT_SIZE 8

enum card_status {
  CARD_OK,
  CARD_BAD_SIZE,
  CARD_BAD_VERSION,
  CARD_BAD_CHECKSUM,
  CARD_BAD_PRODUCT,
  CARD_BAD_BATCH,
  CARD_BAD_DOSE_COUNT,
  CARD_BAD_INGREDIENT,
  CARD_BAD_SCALE,
  CARD_BAD_WEIGHT
};

/* The milligrams in one step of each scale, or 0 where the plant has no such scale. */
struct card_scales {
  int64_t step_mg[CARD_SCALES];
};

struct card_dose {
  uint16_t ingredient;
  uint8_t scale;
  int64_t mg;
};

struct card_batch {
  char product[CARD_PRODUCT_SIZE + 1];
  uint16_t number;
  uint16_t batches;
  size_t dose_count;
  struct card_dose doses[CARD_DOSES];
};

/* Packs a batch. Each weight has to be a whole number of its scale's steps. */
enum card_status card_write(const struct card_scales *scales, const struct card_batch *batch,
                            uint8_t card[CARD_SIZE]);

/* Unpacks a card as a mixer does. */
enum card_status card_read(const struct card_scales *scales, const uint8_t *card, size_t size,
                           struct card_batch *batch);

#endif
