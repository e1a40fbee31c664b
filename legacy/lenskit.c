#include "lenskit.h"

#include <math.h>
#include <stdlib.h>

static const double radians_per_degree = 3.14159265358979323846 / 180;

/* The deviations are small, so to first order each part's errors add to the others'. */
struct lk_prediction lk_predict(const struct lk_seat *seats, size_t count) {
  struct lk_prediction sum = {0};
  for (size_t i = 0; i < count; i++) {
    const double *measured = seats[i].part.measured, *sensitivity = seats[i].sensitivity;
    sum.focus += sensitivity[LK_POWER] * measured[LK_POWER] +
                 sensitivity[LK_THICKNESS] * measured[LK_THICKNESS] +
                 sensitivity[LK_INDEX] * measured[LK_INDEX];

    double push = sensitivity[LK_WEDGE] * measured[LK_WEDGE];
    double direction = (seats[i].part.wedge_angle + seats[i].rotation) * radians_per_degree;
    sum.x += push * cos(direction);
    sum.y += push * sin(direction);
  }

  sum.lopsidedness = hypot(sum.x, sum.y);
  return sum;
}

size_t lk_kit_count(const struct lk_tray *trays, size_t tray_count) {
  const struct lk_tray *shortest = NULL;
  for (size_t t = 0; t < tray_count; t++) {
    if (trays[t].is_required && (!shortest || trays[t].count < shortest->count)) shortest = &trays[t];
  }

  return shortest ? shortest->count : 0;
}

struct entry {
  double value;
  size_t position;
};

static int compare_entries(const void *left, const void *right) {
  const struct entry *a = left, *b = right;
  if (a->value != b->value) return a->value < b->value ? -1 : 1;
  return (a->position > b->position) - (a->position < b->position);
}

int lk_pair_sorted(const struct lk_tray *trays, size_t tray_count, size_t *picks) {
  size_t kit_count = lk_kit_count(trays, tray_count);
  if (kit_count == 0) return 0;

  for (size_t t = 0; t < tray_count; t++) {
    const struct lk_tray *tray = &trays[t];
    if (!tray->is_required) {
      for (size_t k = 0; k < kit_count; k++) picks[k * tray_count + t] = LK_NO_PART;
      continue;
    }

    struct entry *entries = calloc(tray->count, sizeof *entries);
    if (!entries) return -1;
    for (size_t i = 0; i < tray->count; i++) {
      entries[i] = (struct entry){tray->parts[i].measured[tray->sort_by], i};
    }

    qsort(entries, tray->count, sizeof *entries, compare_entries);
    for (size_t k = 0; k < kit_count; k++) picks[k * tray_count + t] = entries[k].position;
    free(entries);
  }

  return 0;
}
