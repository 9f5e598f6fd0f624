// The C side of old_cards.stet, which only converts between Stet's types and those of card.h.
// files: legacy
// cc: -Ilegacy legacy/card.c
#include <stdlib.h>
#include <string.h>
#include "card.h"
#include "stet.h"

static StetOutcome refuse(enum card_status status) {
  switch (status) {
    case CARD_BAD_SIZE: return fail_with_Refusal(Refusal_bad_size);
    case CARD_BAD_VERSION: return fail_with_Refusal(Refusal_bad_version);
    case CARD_BAD_CHECKSUM: return fail_with_Refusal(Refusal_bad_checksum);
    case CARD_BAD_PRODUCT: return fail_with_Refusal(Refusal_bad_product);
    case CARD_BAD_BATCH: return fail_with_Refusal(Refusal_bad_batch);
    case CARD_BAD_DOSE_COUNT: return fail_with_Refusal(Refusal_bad_dose_count);
    case CARD_BAD_INGREDIENT: return fail_with_Refusal(Refusal_bad_ingredient);
    case CARD_BAD_SCALE: return fail_with_Refusal(Refusal_bad_scale);
    case CARD_BAD_WEIGHT: return fail_with_Refusal(Refusal_bad_weight);
    case CARD_OK: break;
  }
  abort();
}

static struct card_scales scales_of(IntArray16 resolutions) {
  struct card_scales scales;
  for (size_t i = 0; i < CARD_SCALES; i++) scales.step_mg[i] = resolutions.data[i];
  return scales;
}

static StetOutcome old_cards_write(IntArray16 resolutions, View view, StetOutcome ok(Bytes result)) {
  // These have to be refused here, since they wouldn't fit in a card_batch.
  if (view.product.size > CARD_PRODUCT_SIZE || strlen(view.product.data) != view.product.size) {
    return refuse(CARD_BAD_PRODUCT);
  }
  if (view.weighings.size > CARD_DOSES) return refuse(CARD_BAD_DOSE_COUNT);

  struct card_batch batch = {
      .number = view.number, .batches = view.batches, .dose_count = view.weighings.size};
  memcpy(batch.product, view.product.data, view.product.size);
  for (size_t i = 0; i < batch.dose_count; i++) {
    Weighing weighing = view.weighings.data[i];
    batch.doses[i] = (struct card_dose){weighing.ingredient, weighing.scale, weighing.milligrams};
  }

  struct card_scales scales = scales_of(resolutions);
  uint8_t card[CARD_SIZE];
  enum card_status status = card_write(&scales, &batch, card);
  return status == CARD_OK ? ok(stet_bytes(card, sizeof card)) : refuse(status);
}

static StetOutcome old_cards_read(IntArray16 resolutions, Bytes card, StetOutcome ok(View result)) {
  struct card_scales scales = scales_of(resolutions);
  struct card_batch batch;
  enum card_status status = card_read(&scales, card.data, card.size, &batch);
  if (status != CARD_OK) return refuse(status);

  View view = {
      .product = stet_string(batch.product), .number = batch.number, .batches = batch.batches};
  for (size_t i = 0; i < batch.dose_count; i++) {
    struct card_dose dose = batch.doses[i];
    stet_push(&view.weighings, (Weighing){dose.ingredient, dose.scale, dose.mg});
  }
  return ok(view);
}
