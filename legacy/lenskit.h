/* lenskit: predicts the errors of a lens assembly from its measured parts, and pairs parts
 * in sorted order.
 *
 * This stands in for the factory's old module (see README.md). It knows nothing of the command
 * that calls it, and keeps no state. Errors are in microns, and angles in degrees clockwise.
 */
#ifndef LENSKIT_H
#define LENSKIT_H

#include <stddef.h>

enum lk_measurement { LK_POWER, LK_THICKNESS, LK_INDEX, LK_WEDGE, LK_MEASUREMENTS };

struct lk_part {
  double measured[LK_MEASUREMENTS]; /* deviations from the drawing */
  double wedge_angle;               /* from the mark on the part's rim */
};

/* A part in its place in the barrel. */
struct lk_seat {
  struct lk_part part;
  double sensitivity[LK_MEASUREMENTS]; /* microns of error for each unit of a measurement */
  double rotation;                     /* from the barrel's mark to the part's */
};

struct lk_prediction {
  double focus;
  double x, y;         /* how far the image is pushed toward 0 degrees, and toward 90 */
  double lopsidedness; /* the length of (x, y) */
};

struct lk_prediction lk_predict(const struct lk_seat *seats, size_t count);

struct lk_tray {
  const struct lk_part *parts;
  size_t count;
  enum lk_measurement sort_by;
  int is_required;
};

#define LK_NO_PART ((size_t)-1)

/* As many kits as the shortest required tray can fill. */
size_t lk_kit_count(const struct lk_tray *trays, size_t tray_count);

/* Sorts each required tray from low to high, with equal parts in their own order, and gives the nth
 * kit the nth part of each. Sets picks[kit * tray_count + tray] to that part's position, or to
 * LK_NO_PART for an optional tray. Returns 0, or -1 if memory ran out. */
int lk_pair_sorted(const struct lk_tray *trays, size_t tray_count, size_t *picks);

#endif
