/* The playback reader, as it runs on the controller: whole numbers only, and no heap. */
#include "reef.h"

static unsigned read16(const uint8_t *bytes) { return bytes[0] | (unsigned)bytes[1] << 8; }

static unsigned point_minute(const struct reef_schedule *schedule, unsigned point) {
  return read16(schedule->first_point + point * REEF_POINT_SIZE(schedule->colors));
}

static unsigned point_level(const struct reef_schedule *schedule, unsigned point, unsigned color) {
  return read16(schedule->first_point + point * REEF_POINT_SIZE(schedule->colors) + 2 + 2 * color);
}

uint16_t reef_crc(const uint8_t *bytes, size_t size) {
  uint16_t crc = 0xffff;
  for (size_t i = 0; i < size; i++) {
    crc ^= (uint16_t)((unsigned)bytes[i] << 8);
    for (int bit = 0; bit < 8; bit++) {
      crc = (uint16_t)(crc & 0x8000u ? (unsigned)crc << 1 ^ 0x1021u : (unsigned)crc << 1);
    }
  }
  return crc;
}

const char *reef_open(struct reef_schedule *schedule, const uint8_t *image, size_t size) {
  if (size < REEF_HEADER_SIZE || image[0] != 'R' || image[1] != 'L') return "not a schedule";

  struct reef_schedule found = {image + REEF_HEADER_SIZE, image[2], image[3]};
  if (found.colors == 0 || found.points == 0) return "no colors or no points";
  if (size != REEF_IMAGE_SIZE(found.colors, found.points)) return "wrong size";
  if (read16(image + size - 2) != reef_crc(image, size - 2)) return "wrong checksum";

  for (unsigned point = 0; point < found.points; point++) {
    unsigned minute = point_minute(&found, point);
    if (minute >= REEF_DAY_MINUTES) return "time out of range";
    if (point > 0 && minute <= point_minute(&found, point - 1)) return "times out of order";
    for (unsigned color = 0; color < found.colors; color++) {
      if (point_level(&found, point, color) > REEF_FULL_LEVEL) return "level out of range";
    }
  }

  *schedule = found;
  return NULL;
}

uint16_t reef_level(const struct reef_schedule *schedule, unsigned color, unsigned minute) {
  /* Before the day's first point, the lamp is still fading from yesterday's last. */
  unsigned from = schedule->points - 1;
  for (unsigned point = 0; point < schedule->points; point++) {
    if (point_minute(schedule, point) > minute) break;
    from = point;
  }
  unsigned to = (from + 1) % schedule->points;

  unsigned start = point_minute(schedule, from);
  uint32_t elapsed = (minute + REEF_DAY_MINUTES - start) % REEF_DAY_MINUTES;
  uint32_t span = (point_minute(schedule, to) + REEF_DAY_MINUTES - start) % REEF_DAY_MINUTES;
  if (span == 0) span = REEF_DAY_MINUTES; /* A lone point fades into itself. */

  uint32_t weighted = point_level(schedule, from, color) * (span - elapsed) +
                      point_level(schedule, to, color) * elapsed;
  return (uint16_t)(weighted / span);
}
