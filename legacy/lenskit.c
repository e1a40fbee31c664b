#include "lenskit.h"

#include <math.h>

static const double radians_per_degree = 3.14159265358979323846 / 180;

/* The deviations are small, so to first order each part's errors add to the others'. */
struct lk_prediction lk_predict(const struct lk_seat *seats, size_t count) {
  struct lk_prediction sum = {0};
  for (size_t i = 0; i < count; i++) {
    const double *measured = seats[i].part.measured, *sensitivity = seats[i].sensitivity;
    sum.focus += sensitivity[LK_POWER] * measured[LK_POWER] +
                 sensitivity[LK_THICKNESS] * measured[LK_THICKNESS] +
                 sensitivity[LK_INDEX] * measured[LK_INDEX];

    double push = sensitivity[LK_WEDGE] * measured[LK_WEDGE];
    double direction = (seats[i].part.wedge_angle + seats[i].rotation) * radians_per_degree;
    sum.x += push * cos(direction);
    sum.y += push * sin(direction);
  }

  sum.lopsidedness = hypot(sum.x, sum.y);
  return sum;
}
