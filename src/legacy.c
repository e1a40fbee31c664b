// The C side of legacy.stet. It converts between Stet's records and the old module's.
// files: legacy
// cc: -Ilegacy legacy/lenskit.c -lm
#include <math.h>
#include <stdlib.h>
#include "lenskit.h"
#include "stet.h"

static struct lk_part to_part(const Part *part) {
  return (struct lk_part){
      .measured = {[LK_POWER] = part->power, [LK_THICKNESS] = part->thickness,
                   [LK_INDEX] = part->index, [LK_WEDGE] = part->wedge},
      .wedge_angle = part->wedge_angle,
  };
}

static struct lk_seat to_seat(const Tray *tray, Pick pick) {
  Sensitivity sensitivity = tray->slot.sensitivity;
  return (struct lk_seat){
      .part = to_part(&tray->parts.data[pick.part]),
      .sensitivity = {[LK_POWER] = sensitivity.power, [LK_THICKNESS] = sensitivity.thickness,
                      [LK_INDEX] = sensitivity.index, [LK_WEDGE] = sensitivity.wedge},
      .rotation = pick.rotation,
  };
}

// Rounds to the nearest nanometer. Returns false if that doesn't fit.
static bool to_microns(double microns, Microns *result) {
  double nanometers = microns * 1000;
  if (!(fabs(nanometers) < 0x1p63)) return false;
  result->units = llround(nanometers);
  return true;
}

static StetOutcome legacy_predict(TrayList trays, KitList kits, StetOutcome ok(PredictionList result)) {
  PredictionList predictions = {0};
  struct lk_seat *seats = stet_allocate(trays.size * sizeof *seats);
  for (size_t k = 0; k < kits.size; k++) {
    size_t seat_count = 0;
    for (size_t t = 0; t < trays.size; t++) {
      PickOrNone pick = kits.data[k].picks.data[t];
      if (pick.is_some) seats[seat_count++] = to_seat(&trays.data[t], pick.value);
    }

    struct lk_prediction predicted = lk_predict(seats, seat_count);
    Prediction rounded;
    if (!to_microns(predicted.focus, &rounded.focus) ||
        !to_microns(predicted.lopsidedness, &rounded.lopsidedness)) {
      return fail_with_Overflow((Overflow){0});
    }

    stet_push(&predictions, rounded);
  }

  return ok(predictions);
}

static EffectList legacy_effects(Tray tray) {
  EffectList effects = {0};
  for (size_t i = 0; i < tray.parts.size; i++) {
    struct lk_seat seat = to_seat(&tray, (Pick){.part = i});
    struct lk_prediction alone = lk_predict(&seat, 1);
    stet_push(&effects, (Effect){.focus = alone.focus, .x = alone.x, .y = alone.y});
  }

  return effects;
}

static struct lk_tray to_tray(const Tray *tray) {
  static const enum lk_measurement measurements[] = {
      [Measurement_power] = LK_POWER, [Measurement_thickness] = LK_THICKNESS,
      [Measurement_index] = LK_INDEX, [Measurement_wedge] = LK_WEDGE};

  struct lk_part *parts = stet_allocate(tray->parts.size * sizeof *parts);
  for (size_t i = 0; i < tray->parts.size; i++) parts[i] = to_part(&tray->parts.data[i]);
  return (struct lk_tray){.parts = parts,
                          .count = tray->parts.size,
                          .sort_by = measurements[tray->slot.sort_by],
                          .is_required = tray->slot.kind_ != Kind_shim};
}

static KitList legacy_pair_sorted(TrayList trays) {
  struct lk_tray *converted = stet_allocate(trays.size * sizeof *converted);
  for (size_t t = 0; t < trays.size; t++) converted[t] = to_tray(&trays.data[t]);

  size_t kit_count = lk_kit_count(converted, trays.size);
  size_t *picks = stet_allocate(kit_count * trays.size * sizeof *picks);
  if (lk_pair_sorted(converted, trays.size, picks) != 0) abort();

  KitList kits = {0};
  for (size_t k = 0; k < kit_count; k++) {
    Kit kit = {0};
    for (size_t t = 0; t < trays.size; t++) {
      size_t part = picks[k * trays.size + t];
      PickOrNone pick = {0};
      if (part != LK_NO_PART) pick = (PickOrNone){.is_some = true, .value = {.part = part}};
      stet_push(&kit.picks, pick);
    }

    stet_push(&kits, kit);
  }

  return kits;
}
