/* The reef light controller's schedule format, and the older C code that writes and plays it.
 *
 * An image is laid out like this. Numbers of two bytes are little-endian.
 *
 *   2 bytes   "RL"
 *   1 byte    the number of colors, at least 1
 *   1 byte    the number of points, at least 1
 *   for each point, in rising order of time:
 *     2 bytes   its minute of the day, from 0 to 1439
 *     2 bytes   for each color, its level in tenths of a percent, from 0 to 1000
 *   2 bytes   CRC-16/CCITT-FALSE of all that comes before
 *
 * Every color fades in a straight line from each point to the next, and from the last point across
 * midnight to the first. A level between two points is rounded down.
 */
#ifndef REEF_H
#define REEF_H

#include <stddef.h>
#include <stdint.h>

#define REEF_DAY_MINUTES 1440u
#define REEF_FULL_LEVEL 1000u

#define REEF_HEADER_SIZE 4u
#define REEF_POINT_SIZE(colors) (2u + 2u * (size_t)(colors))
#define REEF_IMAGE_SIZE(colors, points) (REEF_HEADER_SIZE + (points) * REEF_POINT_SIZE(colors) + 2u)

/* An image that reef_open has accepted. It points into the caller's bytes. */
struct reef_schedule {
  const uint8_t *first_point;
  unsigned colors;
  unsigned points;
};

uint16_t reef_crc(const uint8_t *bytes, size_t size);

/* Checks an image. Returns NULL and fills in `schedule` if it's good, or else says what's wrong. */
const char *reef_open(struct reef_schedule *schedule, const uint8_t *image, size_t size);

/* The level that the lamp gives to one of the schedule's colors in one minute of the day. */
uint16_t reef_level(const struct reef_schedule *schedule, unsigned color, unsigned minute);

/* The older packer. It samples the day at evenly spaced times, starting at midnight, and dims any
 * sample whose colors add up to more than `limit`. It knows nothing about darkness.
 *
 * `levels` has REEF_DAY_MINUTES levels for each color in turn. `colors` and `points` are at least
 * 1, and `image` has room for REEF_IMAGE_SIZE(colors, points) bytes. */
void reef_pack(uint8_t *image, const uint16_t *levels, uint8_t colors, uint8_t points,
               uint32_t limit);

#endif
