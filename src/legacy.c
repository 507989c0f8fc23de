// The C side of legacy.stet. An Amount is never negative and the buffer fits any wording, so the
// older module can only refuse a call through a bug.
// files: legacy
// cc: -Ilegacy legacy/amtwords.c
#include <stdlib.h>
#include "amtwords.h"
#include "stet.h"

static Split legacy_split(int64_t amount) {
  struct amt_parts parts;
  if (amt_split(amount, &parts) != 0) abort();
  return (Split){.rupees = parts.rupees, .paise = parts.paise};
}

static Text legacy_fixed_wording(int64_t amount) {
  char wording[AMT_WORDS_MAX];
  if (amt_words(amount, wording, sizeof wording) != 0) abort();
  return stet_string(wording);
}
