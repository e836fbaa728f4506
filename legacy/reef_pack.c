/* The older packer, which reefpack replaces. It's kept so that the two can be compared. */
#include "reef.h"

static uint8_t *write16(uint8_t *out, uint32_t value) {
  out[0] = (uint8_t)(value & 0xff);
  out[1] = (uint8_t)(value >> 8);
  return out + 2;
}

void reef_pack(uint8_t *image, const uint16_t *levels, uint8_t colors, uint8_t points,
               uint32_t limit) {
  uint8_t *out = image;
  *out++ = 'R';
  *out++ = 'L';
  *out++ = colors;
  *out++ = points;

  for (uint32_t point = 0; point < points; point++) {
    uint32_t minute = point * REEF_DAY_MINUTES / points;
    out = write16(out, minute);

    uint32_t total = 0;
    for (uint32_t color = 0; color < colors; color++) {
      total += levels[color * REEF_DAY_MINUTES + minute];
    }
    for (uint32_t color = 0; color < colors; color++) {
      uint32_t level = levels[color * REEF_DAY_MINUTES + minute];
      out = write16(out, total > limit ? level * limit / total : level);
    }
  }

  write16(out, reef_crc(image, (size_t)(out - image)));
}
