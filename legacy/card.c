#include "card.h"

#include <string.h>

#define MAGIC 'B'
#define VERSION 1
#define MAX_INGREDIENT 0xfff
#define MAX_COUNT 0xffff

enum { AT_PRODUCT = 2, AT_NUMBER = 10, AT_BATCHES = 12, AT_DOSES = 14, AT_CRC = 62, DOSE_SIZE = 4 };

static void put16(uint8_t *at, unsigned value) {
  at[0] = (uint8_t)(value >> 8);
  at[1] = (uint8_t)value;
}

static uint16_t get16(const uint8_t *at) { return (uint16_t)(at[0] << 8 | at[1]); }

static uint16_t crc16(const uint8_t *bytes, size_t size) {
  uint16_t crc = 0xffff;
  while (size--) {
    unsigned x = (crc >> 8) ^ *bytes++;
    x ^= x >> 4;
    crc = (uint16_t)((unsigned)crc << 8 ^ x << 12 ^ x << 5 ^ x);
  }
  return crc;
}

static enum card_status check_header(const struct card_batch *batch) {
  size_t length = strspn(batch->product, "ABCDEFGHIJKLMNOPQRSTUVWXYZ0123456789-");
  if (length == 0 || batch->product[length] != '\0') return CARD_BAD_PRODUCT;
  if (batch->number < 1 || batch->number > batch->batches) return CARD_BAD_BATCH;
  if (batch->dose_count < 1 || batch->dose_count > CARD_DOSES) return CARD_BAD_DOSE_COUNT;
  return CARD_OK;
}

static enum card_status check_dose(const struct card_scales *scales, const struct card_dose *dose) {
  if (dose->ingredient < 1 || dose->ingredient > MAX_INGREDIENT) return CARD_BAD_INGREDIENT;
  if (dose->scale >= CARD_SCALES || scales->step_mg[dose->scale] < 1) return CARD_BAD_SCALE;
  return CARD_OK;
}

enum card_status card_write(const struct card_scales *scales, const struct card_batch *batch,
                            uint8_t card[CARD_SIZE]) {
  enum card_status status = check_header(batch);
  if (status != CARD_OK) return status;

  memset(card, 0, CARD_SIZE);
  card[0] = MAGIC;
  card[1] = (uint8_t)(VERSION << 4 | batch->dose_count);
  memset(card + AT_PRODUCT, ' ', CARD_PRODUCT_SIZE);
  memcpy(card + AT_PRODUCT, batch->product, strlen(batch->product));
  put16(card + AT_NUMBER, batch->number);
  put16(card + AT_BATCHES, batch->batches);

  for (size_t i = 0; i < batch->dose_count; i++) {
    const struct card_dose *dose = &batch->doses[i];
    status = check_dose(scales, dose);
    if (status != CARD_OK) return status;

    int64_t step = scales->step_mg[dose->scale];
    int64_t count = dose->mg / step;
    if (dose->mg % step != 0 || count < 1 || count > MAX_COUNT) return CARD_BAD_WEIGHT;

    uint8_t *slot = card + AT_DOSES + i * DOSE_SIZE;
    put16(slot, (unsigned)dose->ingredient << 4 | dose->scale);
    put16(slot + 2, (unsigned)count);
  }

  put16(card + AT_CRC, crc16(card, AT_CRC));
  return CARD_OK;
}

enum card_status card_read(const struct card_scales *scales, const uint8_t *card, size_t size,
                           struct card_batch *batch) {
  if (size != CARD_SIZE) return CARD_BAD_SIZE;
  if (get16(card + AT_CRC) != crc16(card, AT_CRC)) return CARD_BAD_CHECKSUM;
  if (card[0] != MAGIC || card[1] >> 4 != VERSION) return CARD_BAD_VERSION;

  memset(batch, 0, sizeof *batch);
  size_t length = CARD_PRODUCT_SIZE;
  while (length > 0 && card[AT_PRODUCT + length - 1] == ' ') length--;
  memcpy(batch->product, card + AT_PRODUCT, length);
  if (strlen(batch->product) != length) return CARD_BAD_PRODUCT;
  batch->number = get16(card + AT_NUMBER);
  batch->batches = get16(card + AT_BATCHES);
  batch->dose_count = card[1] & 0xf;
  enum card_status status = check_header(batch);
  if (status != CARD_OK) return status;

  for (size_t i = 0; i < batch->dose_count; i++) {
    const uint8_t *slot = card + AT_DOSES + i * DOSE_SIZE;
    struct card_dose *dose = &batch->doses[i];
    dose->ingredient = get16(slot) >> 4;
    dose->scale = slot[1] & 0xf;
    status = check_dose(scales, dose);
    if (status != CARD_OK) return status;

    int64_t step = scales->step_mg[dose->scale];
    int64_t count = get16(slot + 2);
    if (count < 1 || step > INT64_MAX / count) return CARD_BAD_WEIGHT;
    dose->mg = count * step;
  }

  for (size_t at = AT_DOSES + batch->dose_count * DOSE_SIZE; at < AT_CRC; at++) {
    if (card[at] != 0) return CARD_BAD_DOSE_COUNT;
  }
  return CARD_OK;
}
