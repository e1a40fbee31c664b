// The C side of legacy.stet. It converts between Stet's records and the old module's.
// files: legacy
// cc: -Ilegacy legacy/lenskit.c -lm
#include <math.h>
#include "lenskit.h"
#include "stet.h"

static struct lk_part to_part(const Part *part) {
  return (struct lk_part){
      .measured = {[LK_POWER] = part->power, [LK_THICKNESS] = part->thickness,
                   [LK_INDEX] = part->index, [LK_WEDGE] = part->wedge},
      .wedge_angle = part->wedge_angle,
  };
}

static struct lk_seat to_seat(const Tray *tray, Pick pick) {
  Sensitivity sensitivity = tray->slot.sensitivity;
  return (struct lk_seat){
      .part = to_part(&tray->parts.data[pick.part]),
      .sensitivity = {[LK_POWER] = sensitivity.power, [LK_THICKNESS] = sensitivity.thickness,
                      [LK_INDEX] = sensitivity.index, [LK_WEDGE] = sensitivity.wedge},
      .rotation = pick.rotation,
  };
}

// Rounds to the nearest nanometer. Returns false if that doesn't fit.
static bool to_microns(double microns, Microns *result) {
  double nanometers = microns * 1000;
  if (!(fabs(nanometers) < 0x1p63)) return false;
  result->units = llround(nanometers);
  return true;
}

static StetOutcome legacy_predict(TrayList trays, KitList kits, StetOutcome ok(PredictionList result)) {
  PredictionList predictions = {0};
  struct lk_seat *seats = stet_allocate(trays.size * sizeof *seats);
  for (size_t k = 0; k < kits.size; k++) {
    size_t seat_count = 0;
    for (size_t t = 0; t < trays.size; t++) {
      PickOrNone pick = kits.data[k].picks.data[t];
      if (pick.is_some) seats[seat_count++] = to_seat(&trays.data[t], pick.value);
    }

    struct lk_prediction predicted = lk_predict(seats, seat_count);
    Prediction rounded;
    if (!to_microns(predicted.focus, &rounded.focus) ||
        !to_microns(predicted.lopsidedness, &rounded.lopsidedness)) {
      return fail_with_Overflow((Overflow){0});
    }

    stet_push(&predictions, rounded);
  }

  return ok(predictions);
}
