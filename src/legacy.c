// Answers the port in legacy.stet by calling the older C code in legacy/.
// files: legacy
// cc: -Ilegacy legacy/reef_pack.c legacy/reef_play.c
#include "reef.h"
#include "stet.h"

static StetOutcome legacy_play(Bytes image, StetOutcome ok(U16List result)) {
  struct reef_schedule schedule;
  const char *problem = reef_open(&schedule, image.data, image.size);
  if (problem) return fail_with_BadImage((BadImage){.reason = stet_string(problem)});

  U16List levels = {0};
  for (unsigned color = 0; color < schedule.colors; color++) {
    for (unsigned minute = 0; minute < REEF_DAY_MINUTES; minute++) {
      stet_push(&levels, reef_level(&schedule, color, minute));
    }
  }
  return ok(levels);
}

static Bytes legacy_pack(U16Slice levels, uint8_t colors, uint8_t points, uint32_t limit) {
  size_t size = REEF_IMAGE_SIZE(colors, points);
  uint8_t *image = stet_allocate(size);
  reef_pack(image, levels.data, colors, points, limit);
  return (Bytes){.data = image, .size = size};
}
